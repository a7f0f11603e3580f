// Where the player marks how far off each singer is. The correction is the opposite of that mark.
import icons { Icon }
import ./deduction { could_be }
import ./game
import ./hints
import ./pencil { Candidate }
import ./preferences
import ./tuning { Singer, Steps, all_steps }
import ./words

pub view Corrections() {
  var wants_pencil = false

  live is_pencilling = @wants_pencil and not game.round.is_sung
  live is_blank = game.round.corrections.off_count() == 0

  <section class="paper" aria-labelledby="corrections-title">
    <header>
      <h2 id="corrections-title">"Who's off, and by how much?"</h2>
      <label class="switch">
        <input
          type="checkbox"
          role="switch"
          checked={@is_pencilling}
          disabled={game.round.is_sung}
          on.change={@wants_pencil = checked}
        />
        "Use the pencil"
      </label>
      <label class="switch">
        <input
          type="checkbox"
          role="switch"
          checked={preferences.crosses_off}
          on.change={preferences.set_crosses_off(checked)}
        />
        "Cross off what's ruled out"
      </label>
    </header>
    <div class="rulers">
      for singer in Singer.all { <Ruler singer={singer} is_pencilling={@is_pencilling}/> }
    </div>
    <footer>
      <p>
        if game.has_verdict {
          "A green ring marks where each singer really was."
        } else if @is_pencilling {
          "Pencil in whatever a singer might be. Switch the pencil off to choose what he'll sing."
        } else if @is_blank {
          "Mark a singer as flat (♭) or sharp (♯), and he'll correct for it."
        } else {
          "They get one take, and all four have to be right."
        }
      </p>
      <button class="primary" disabled={@is_blank or game.round.is_sung} on.click={game.sing()}>
        <Icon name={icons.mic_vocal}/>
        "Sing it!"
      </button>
    </footer>
  </section>
}

view Ruler(singer: Singer, is_pencilling: Bool) {
  <div class="ruler {singer.name}" role={if is_pencilling { "group" } else { "radiogroup" }} aria-label={singer.label}>
    <strong>{singer.label}</strong>
    <div class="marks">
      for error in all_steps { <Mark singer={singer} error={error} is_pencilling={is_pencilling}/> }
    </div>
    <span class="correction">{words.correction(game.round.corrections.steps(singer))}</span>
  </div>
}

view Mark(singer: Singer, error: Steps, is_pencilling: Bool) {
  live is_chosen = game.round.corrections.steps(singer) == -error
  live is_pencilled = game.pencilled.has(Candidate { singer, error })
  live is_ruled_out = preferences.crosses_off and not could_be(hints.possible, singer, error)

  <label
    class="choice"
    class.chosen={@is_chosen}
    class.pencilled={@is_pencilled}
    class.ruled-out={@is_ruled_out}
    class.truth={game.has_verdict and game.round.errors.steps(singer) == error}
  >
    if is_pencilling {
      <input
        type="checkbox"
        aria-label="Pencil {singer.label} {words.error(error)}"
        aria-description={if @is_ruled_out { "Ruled out" }}
        checked={@is_pencilled}
        on.change={game.set_pencil(Candidate { singer, error }, checked)}
      />
    } else {
      <input
        type="radio"
        name={singer.name}
        aria-label="{singer.label} is {words.error(error)}"
        aria-description={if @is_ruled_out { "Ruled out" }}
        checked={@is_chosen}
        disabled={game.round.is_sung}
        on.change={game.correct(singer, -error)}
      />
    }
    <span aria-hidden="true">{words.mark(error)}</span>
    if @is_pencilled { <Icon name={icons.pencil}/> }
  </label>
}
