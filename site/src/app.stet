import icons { Icon }
import site
import widgets/tabs
import widgets/toasts
import ./briefing { Briefing }
import ./corrections { Corrections }
import ./game
import ./guide { Guide }
import ./notebook { Notebook }
import ./opening
import ./pitch_pipe { PitchPipe }
import ./playback
import ./preferences
import ./program { Program }
import ./round
import ./saved
import ./slots
import ./speaker { BrowserSpeaker, Speaker }
import ./stage { Stage }
import ./verdict { Verdict }

const config = site.Config { base: "./" }

// The page gets its rounds only by replaying moves, which is proved to keep the errors and marks.
claim never uses round.Round.new except [saved.Moves.replay]

// A tab that has slept would otherwise save its old marks over another tab's.
claim before slots.save_round(_, _) { game.catch_up called }

// No sound can get around the guard that lets a take reach its verdict.
claim never uses Speaker.play except [playback.play]

with Speaker = BrowserSpeaker {}

view Page() {
  if opening.is_open { <Theater/> }
}

view Theater() {
  var is_guide_open = false

  <div class="theater light">
    <header>
      <h1>"Who's " <em>"Flat"</em> " in the Quartet"</h1>
      <button class="on-night" disabled={not playback.can_stop} on.click={game.hear_chord()}>
        <Icon name={icons.music}/>
        "Hear the chord"
      </button>
      <button class="on-night" on.click={@is_guide_open = true}>
        <Icon name={icons.circle_question_mark}/>
        "How to play"
      </button>
      <div class="listening">
        <label class="switch">
          <input
            type="checkbox"
            role="switch"
            checked={preferences.octave == :up}
            on.change={preferences.set_octave_up(checked)}
          />
          "Octave up"
        </label>
        <button
          class="on-night icon"
          aria-label="Mute"
          aria-pressed={playback.is_muted}
          on.click={playback.toggle_mute()}
        >
          <Icon name={if playback.is_muted { icons.volume_x } else { icons.volume_2 }}/>
        </button>
      </div>
    </header>
    <Program/>
    <main>
      <tabs.Panel id="shows" class="show" key={game.round.show}>
        <Stage/>
        <div class="desk">
          if game.has_verdict {
            <Verdict/>
          } else {
            <Briefing/>
            <PitchPipe/>
          }
          <Notebook key={game.seed}/>
        </div>
        <div class="answer"><Corrections key={game.seed}/></div>
      </tabs.Panel>
    </main>
    <toasts.ToastList/>
    if @is_guide_open { <Guide on.close={@is_guide_open = false}/> }
  </div>
}
