import test_tabs { css, open_blank_tab, role }
import ./helpers { FakeSpeaker, blow, go_to, open_first, open_quartet, sing }
import ./speaker { Speaker }
import ./tuning { Tuning }

with test_tabs, Speaker = FakeSpeaker {}

test "a round is still there after a reload, or a look at another show" {
  tab = open_quartet(:double_trouble, 2, Tuning { lead: 3, tenor: -2 })
  blow(tab, "D4", "1 flat")
  tab.click("Lead is 3 sharp")
  tab.reload()
  go_to(tab, "The Last Chord")
  expect tab.texts(css(".breaths")) == ["5 breaths left"] and tab.is_checked("Lead is in tune")
  tab.reload()
  expect tab.texts(css("#show-title")) == ["The Last Chord"]
  go_to(tab, "Double Trouble")
  expect tab.name_of(css(".entry .strand")) == "4 pulses" and tab.is_checked("Lead is 3 sharp")
  tab.visit("/?show=2&quartet=2")
  expect tab.texts(css(".breaths")) == ["6 breaths left"]
}

test "an evening that was saved with only its latest quartets is still read" {
  tab = open_blank_tab()
  moves = `{"seed":2,"blown":[{"note":5,"bend":-1}],"corrections":{"lead":-3},"is_sung":false}`
  rest = `"current":"double_trouble","fewest_breaths":{"bad_apple":3}`
  tab.store(:local, "evening", "\{\"rounds\":\{\"double_trouble\":{moves}\},{rest}\}")
  tab.visit("/")
  expect tab.name_of(css(".entry .strand")) == "4 pulses" and tab.is_checked("Lead is 3 sharp")
  expect tab.texts(css(".record")) == ["3"]
}

test "a garbled link, garbled storage or full storage doesn't stop the game" {
  tab = open_blank_tab()
  tab.store(:local, "evening", "\{not json")
  tab.set_storage_full(each(false, true))
  tab.visit("/?show=9&quartet={each("soon", "-99999999999999999")}")
  tab.click("Blow")
  expect tab.texts(css(".breaths")) == ["5 breaths left"]
}

test "the player is told when their round can't be saved, and can still finish it" {
  tab = open_first()
  expect tab.count(role(:alert)) == 0
  tab.set_storage_full(true)
  blow(tab, "D4")
  tab.click("Lead is 2 flat")
  blow(tab, "G3")
  expect tab.count(role(:alert)) == 1 and tab.has_text(role(:alert), "save")
  go_to(tab, "Hide and Seek")
  go_to(tab, "One Bad Apple")
  sing(tab)
  expect tab.texts(css("#verdict + p")) == ["All four voices lock, and it took you 2 breaths."]
}

test "a tab that couldn't save while another did goes on saying so, and keeps its own round" {
  (tab, other) = (open_first(), open_first())
  tab.set_storage_full(true)
  blow(tab, "D4")
  tab.set_storage_full(false)
  other.click("Bass is 1 flat")
  tab.click("Lead is 2 flat")
  blow(tab, "G3")
  expect tab.has_text(role(:alert), "save") and tab.texts(css(".breaths")) == ["4 breaths left"]
  expect tab.is_checked("Lead is 2 flat") and tab.is_checked("Bass is in tune")
  expect other.texts(css(".breaths")) == ["6 breaths left"]
  tab.reload()
  blow(tab, "B3")
  expect tab.count(role(:alert)) == 0 and other.texts(css(".breaths")) == ["5 breaths left"]
}
