// What's known about this show's quartet, and a tip on what to do next.
import icons { Icon }
import ./advice
import ./game
import ./hints
import ./playback

pub view Briefing() {
  <section class="paper" aria-labelledby="show-title">
    <header>
      <h2 id="show-title" tabindex="-1">{game.round.show.title}</h2>
      if game.fewest_breaths.get(game.round.show.name) is some(breaths) {
        <span class="best">
          <Icon name={icons.bell_ring}/>
          "Your best: {breaths.with_noun("breath", "breaths")}"
        </span>
      }
      <button
        class="ghost small"
        disabled={hints.is_listening or game.round.is_sung}
        on.click={hints.ask()}
      >
        <Icon name={icons.lightbulb}/>
        "Hint"
      </button>
    </header>
    <p>{advice.briefing(game.round.show)}</p>
    <p class="tip" role="status">{hints.tip}</p>
    <Resume/>
  </section>
}

// A button that starts a round goes with the old one, and would take the focus with it.
pub fn focus_briefing() { Window.focus("show-title") }

pub view Resume() {
  if game.unfinished is not none {
    <button
      class="resume"
      disabled={not playback.can_stop}
      on.click={
        game.turn_to(:unfinished)
        focus_briefing()
      }
    >
      "Resume an unfinished quartet"
    </button>
  }
}
