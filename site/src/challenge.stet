// Lets the player send this very quartet to a friend.
import browser
import icons { Icon }
import widgets/toasts
import ./game

action copy_link() {
  skip if running

  here = "{window.location.origin}{window.location.pathname}"
  link = "{here}?show={game.round.show.number()}&quartet={game.seed}"
  if await Clipboard.write(link) {
    toasts.show("A link to this quartet is on your clipboard.", kind: :success)
  } else {
    toasts.show("Send them this link: {link}", duration: 0s)
  }
}

pub view Challenge() {
  <button on.click={copy_link()}><Icon name={icons.link}/>"Challenge a friend"</button>
}
