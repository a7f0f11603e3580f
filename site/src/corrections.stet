// Where the player marks how far off each singer is. The correction is the opposite of that mark.
import icons { Icon }
import widgets/list_keys
import ./deduction { could_be }
import ./game
import ./hints
import ./pencil { Candidate }
import ./preferences
import ./report { Report }
import ./tuning { Singer, Steps, all_steps, max_error }
import ./words

pub view Corrections() {
  var wants_pencil = false

  live is_pencilling = @wants_pencil and not game.round.is_sung
  live is_blank = game.round.corrections.off_count() == 0

  <section class="paper" aria-labelledby="corrections-title">
    <header>
      <h2 id="corrections-title">"Who's off, and by how much?"</h2>
      <label class="switch">
        <input
          type="checkbox"
          role="switch"
          checked={@is_pencilling}
          disabled={game.round.is_sung}
          on.change={@wants_pencil = checked}
        />
        "Use the pencil"
      </label>
      <label class="switch">
        <input
          type="checkbox"
          role="switch"
          checked={preferences.crosses_off}
          on.change={preferences.set_crosses_off(checked)}
        />
        "Cross off what's ruled out"
      </label>
    </header>
    <div class="rulers">
      for singer in Singer.all { <Ruler singer={singer} is_pencilling={@is_pencilling}/> }
    </div>
    <Report/>
    <footer>
      <p>
        if game.has_verdict {
          "A green ring marks where each singer really was."
        } else if @is_pencilling {
          "Pencil in whatever a singer might be. Switch the pencil off to choose what he'll sing."
        } else if @is_blank {
          "Mark a singer as flat (♭) or sharp (♯), and he'll correct for it."
        } else {
          "They get one take, and all four have to be right."
        }
      </p>
      <button class="primary" disabled={@is_blank or game.round.is_sung} on.click={game.sing()}>
        <Icon name={icons.mic_vocal}/>
        "Sing it!"
      </button>
    </footer>
  </section>
}

// With the pencil, a ruler is still one stop for Tab, and the arrows move along it.
view Ruler(singer: Singer, is_pencilling: Bool) {
  var place: Size = max_error

  fn move_along(move: list_keys.Move) {
    next = list_keys.item_after(move, @place, all_steps.size, :wrap, _ => true) else return
    Window.focus(pencil_id(singer, all_steps[next]))
  }

  <div
    class="ruler {singer.name}"
    role={if is_pencilling { "toolbar" } else { "radiogroup" }}
    aria-label={singer.label}
    on.keydown={
      if is_pencilling and list_keys.move_for(event.key, :row) is some(move) {
        event.prevent_default()
        move_along(move)
      }
    }
  >
    <strong>{singer.label}</strong>
    <div class="marks">
      for index, error in all_steps key index {
        <Mark
          singer={singer}
          error={error}
          is_pencilling={is_pencilling}
          is_tab_stop={index == @place}
          on.reach={@place = index}
        />
      }
    </div>
    <span class="correction">{words.correction(game.round.corrections.steps(singer))}</span>
  </div>
}

fn pencil_id(singer: Singer, error: Steps) -> HtmlName { "pencil-{singer.name}-{error}" }

view Mark(singer: Singer, error: Steps, is_pencilling: Bool, is_tab_stop: Bool, on.reach) {
  live is_chosen = game.round.corrections.steps(singer) == -error
  live is_pencilled = game.pencilled.has(Candidate { singer, error })
  live is_ruled_out = preferences.crosses_off and not could_be(hints.possible, singer, error)
  live is_true = game.has_verdict and game.round.errors.steps(singer) == error

  // A screen reader is told all that the tile shows, besides whether its own input is checked.
  live description = {
    states = [
      ("Chosen", is_pencilling and @is_chosen),
      ("Pencilled", not is_pencilling and @is_pencilled),
      ("Ruled out", @is_ruled_out),
      ("Where he really was", @is_true),
    ]

    shown = states.filter_map(((state, applies)) => if applies { state } else { none })
    if shown.is_empty() { none } else { some(shown.join(". ")) }
  }

  <label
    class="choice"
    class.chosen={@is_chosen}
    class.pencilled={@is_pencilled}
    class.ruled-out={@is_ruled_out}
    class.truth={@is_true}
  >
    if is_pencilling {
      <input
        type="checkbox"
        id={pencil_id(singer, error)}
        tabindex={if is_tab_stop { 0 } else { -1 }}
        aria-label="Pencil {singer.label} {words.error(error)}"
        aria-description={@description}
        checked={@is_pencilled}
        on.focus={on.reach()}
        on.change={game.set_pencil(Candidate { singer, error }, checked)}
      />
    } else {
      <input
        type="radio"
        name={singer.name}
        aria-label="{singer.label} is {words.error(error)}"
        aria-description={@description}
        checked={@is_chosen}
        disabled={game.round.is_sung}
        on.change={game.correct(singer, -error)}
      />
    }
    <span aria-hidden="true">{words.glyph(error)}</span>
    if @is_pencilled { <Icon name={icons.pencil}/> }
  </label>
}
