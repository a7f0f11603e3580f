// What the page does before it shows anything.
import widgets/toasts
import ./backup
import ./game
import ./link { Link }

const damaged_link = "That link is damaged, so this may not be the quartet that you were sent."

// A page that showed any sooner might offer a breath or a take that a crash had given back.
pub var is_open = false

task settle_in {
  await backup.recover()
  linked = link.take_from_address()
  game.turn_to(:linked(linked else Link {}))
  @is_open = true
  if linked is none { toasts.show(damaged_link, kind: :warning, duration: 0s) }
}
