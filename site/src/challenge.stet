// Lets the player send this very quartet to a friend.
import icons { Icon }
import widgets/toasts
import ./game
import ./link

action copy_link() {
  skip if running

  address = link.address_of(game.round.show, game.seed)
  if await Clipboard.write(address) {
    toasts.show("A link to this quartet is on your clipboard.", kind: :success)
  } else {
    toasts.show("Send them this link: {address}", duration: 0s)
  }
}

pub view Challenge() {
  <button on.click={copy_link()}><Icon name={icons.link}/>"Challenge a friend"</button>
}
