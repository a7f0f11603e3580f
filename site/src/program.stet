// The evening's five shows, as tabs. Each keeps its own round, so moving between them loses
// nothing.
import icons { Icon }
import widgets/tabs
import ./game
import ./playback
import ./shows { Show }

pub view Program() {
  live locked = Show.all.filter(show => not playback.can_stop and show != game.round.show)

  <tabs.Tabs
    id="shows"
    class="program"
    aria-label="Shows"
    items={Show.all}
    selected={game.round.show}
    disabled={@locked.map(show => Int(show))}
    on.select={game.turn_to(:show(value))}
  >
    view label(show) {
      <span class="number">"{show.number()}"</span>
      <span class="title">{show.title}</span>
      if game.fewest_breaths.get(show.name) is some(breaths) {
        words = "Rung in {breaths.with_noun("breath", "breaths")}"
        <span class="record" role="img" aria-label={words}>
          <Icon name={icons.bell_ring}/>
          "{breaths}"
        </span>
      }
    }
  </tabs.Tabs>
}
