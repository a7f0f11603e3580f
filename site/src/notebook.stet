// A drawing of each breath that's been spent, with the newest first.
import icons { Icon }
import ./deduction { Clue }
import ./game
import ./pitch_pipe { Voices }
import ./playback
import ./preferences
import ./strand { Strand }
import ./words

pub view Notebook() {
  // On a small screen, a new breath would otherwise be drawn out of sight.
  task show_new_breath {
    run while game.is_first_hearing and playback.blown is not none
    restart on playback.blown

    await next_draw()
    Window.scroll_into_view("latest-entry")
  }

  <section class="paper" aria-labelledby="notebook-title">
    <header>
      <h2 id="notebook-title">"Notebook"</h2>
      <label class="switch">
        <input
          type="checkbox"
          role="switch"
          checked={preferences.counts_for_me}
          on.change={preferences.set_counts_for_me(checked)}
        />
        "Count for me"
      </label>
    </header>
    if game.round.clues.is_empty() {
      <div class="blank">
        <Strand count={3} progress={1.0} is_numbered={true}/>
        <p>
          "Each breath is drawn here. A throb like this one, with three pulses, would mean that a "
          "singer is three steps from the pipe."
        </p>
      </div>
    } else {
      <ol reversed>
        for clue in game.round.clues.reversed() key clue.pipe {
          <Entry clue={clue} is_latest={game.round.clues.last() == clue}/>
        }
      </ol>
    }
  </section>
}

view Entry(clue: Clue, is_latest: Bool) {
  var has_asked = false

  live show = game.round.show
  live setting = words.setting(@show, preferences.octave, clue.pipe)
  live is_sounding = playback.blown == some(clue.pipe)
  live progress = if @is_sounding { playback.breath_progress } else { 1.0 }
  live is_counted = @has_asked or preferences.counts_for_me

  <li id={if is_latest { "latest-entry" }} class="entry" class.sounding={@is_sounding}>
    <div class="heading">
      <strong>{@setting}</strong>
      <Voices show={@show} note={clue.pipe.note}/>
      <button
        class="ghost small"
        hidden={preferences.counts_for_me}
        aria-label="Check my count of {@setting}"
        aria-pressed={@has_asked}
        on.click={@has_asked = not @has_asked}
      >
        "Check my count"
      </button>
      <button
        class="ghost small icon"
        aria-label="Replay {@setting}"
        disabled={not playback.can_stop}
        on.click={game.blow(clue.pipe)}
      >
        <Icon name={icons.rotate_ccw}/>
      </button>
    </div>
    for index, count in clue.counts key index {
      <Strand count={count} progress={@progress} is_numbered={@is_counted}/>
    }
    if @is_counted {
      <p class="meaning">
        if @is_sounding { "Counting…" } else { {words.meaning(@show, clue)} }
      </p>
    }
  </li>
}
