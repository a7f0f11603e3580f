// How the round ended, and what to do next.
import icons { Icon }
import ./briefing { Resume, focus_briefing }
import ./challenge { Challenge }
import ./game
import ./hindsight
import ./preferences
import ./shows { Show }
import ./tuning { Singer }
import ./words

pub view Verdict() {
  live rings = game.round.rings()
  live next = if @rings { game.round.show.next() } else { none }

  <section class="paper" class.rings={@rings} aria-labelledby="verdict" tabindex="-1" autofocus>
    <h2 id="verdict">
      if @rings { "It rings!" } else { "Still sour" }
    </h2>
    <p>{words.summary(game.round)}</p>
    if @rings and Show.all.all(show => game.fewest_breaths.has(show.name)) {
      <p><strong>"You've made all five shows ring. Take a bow!"</strong></p>
    }
    <ul>
      for singer in Singer.all
          if game.round.errors.steps(singer) != 0 or game.round.miss(singer) != 0 {
        <li class.missed={game.round.miss(singer) != 0}>
          <Icon name={if game.round.miss(singer) == 0 { icons.check } else { icons.x }}/>
          {words.outcome(game.round, singer)}
        </li>
      }
    </ul>
    if hindsight.slip(game.round) is some(slip) {
      <p class="looking-back">
        <strong>"Looking back: "</strong>
        <span>{words.looking_back(game.round.show, preferences.octave, slip)}</span>
      </p>
    }
    <footer>
      if @next is some(show) {
        <button
          class="primary"
          on.click={
            game.turn_to(:next_show(show))
            focus_briefing()
          }
        >
          "Next show"
        </button>
      }
      <button
        class.primary={@next is none}
        on.click={
          game.turn_to(:new_quartet)
          focus_briefing()
        }
      >
        "New quartet"
      </button>
      <button on.click={game.encore()}>
        if @rings { "Encore" } else { "Hear it in tune" }
      </button>
      <Challenge/>
      <Resume/>
    </footer>
  </section>
}
