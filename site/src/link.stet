// An address such as ?show=2&quartet=17 always deals the same quartet. Either part may be left out.
import browser
import router
import ./shows { Show }

pub data Link { show: Show? = none, seed: Int? = none }

const show_parameter = "show"
const seed_parameter = "quartet"

pub fn address_of(show: Show, seed: Int) -> Text {
  here = "{window.location.origin}{window.location.pathname}"
  "{here}?{show_parameter}={show.number()}&{seed_parameter}={seed}"
}

// Reads the link that the page was opened with, and drops it from the address, so that a reload
// goes to wherever the player has got.
pub fn take_from_address() -> Link? {
  (show, quartet) = (router.query(show_parameter), router.query(seed_parameter))
  if show is not none or quartet is not none { router.replace("?") }
  read(show, quartet)
}

// Gives none if the link is damaged. One part isn't used without the other, as that'd be a guess.
pub fn read(show: Text?, quartet: Text?) -> Link? {
  claim (result is not none)
    == (show is none | some("1" | "2" | "3" | "4" | "5")
      and if quartet is some(text) { text.to_int() is not none })
  claim if result is some(link) {
    link.show.map(named => "{named.number()}") == show and link.seed == quartet?.to_int()
  }

  var link = Link {}
  if show is some(text) {
    link.show = try Show.all.first_where(it => "{it.number()}" == text)
  }

  if quartet is some(text) { link.seed = try text.to_int() }
  link
}
