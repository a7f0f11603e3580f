import test_tabs { css }
import ./helpers { FakeSpeaker, blow, go_to, open_first, sing }
import ./speaker { Speaker }

with test_tabs, Speaker = FakeSpeaker {}

test "a friend's link doesn't wipe out the round that's under way" {
  tab = open_first()
  blow(tab, "D4")
  tab.click("Lead is 2 flat")
  tab.visit("/?show=1&quartet=55")
  expect tab.texts(css(".breaths")) == ["6 breaths left"] and tab.is_checked("Lead is in tune")
  tab.visit("/?show=1&quartet=1")
  expect tab.texts(css(".breaths")) == ["5 breaths left"] and tab.is_checked("Lead is 2 flat")
}

test "a link to a quartet that's been sung gives no second take, even after a new quartet" {
  tab = open_first()
  tab.click("Lead is 2 sharp")
  sing(tab)
  tab.click("New quartet")
  tab.visit("/?show=1&quartet=1")
  expect tab.texts(css("#verdict")) == ["Still sour"] and tab.is_disabled("Lead is 2 flat")
}

test "each round that a link has interrupted can be resumed, until it's sung" {
  resume = "Resume an unfinished quartet"
  tab = open_first()
  blow(tab, "D4")
  expect not tab.is_visible(resume)
  for (seed, mark) in [(55, "Bass is 1 flat"), (60, "Tenor is 4 sharp")] {
    tab.visit("/?show=1&quartet={seed}")
    tab.click(mark)
  }

  // Nothing is done with this one, so it's never offered.
  tab.visit("/?show=1&quartet=61")
  go_to(tab, "Double Trouble")
  expect not tab.is_visible(resume)
  go_to(tab, "One Bad Apple")
  for mark in ["Lead is in tune", "Bass is 1 flat", "Tenor is 4 sharp", "Lead is in tune"] {
    tab.click(resume)
    expect tab.is_checked(mark) and tab.is_focused(css("#show-title"))
    expect tab.count(css(".entry")) == if mark == "Lead is in tune" { 1 } else { 0 }
  }

  tab.click("Lead is 2 flat")
  for _ in 0..2 {
    sing(tab)
    tab.click(resume)
  }

  expect tab.is_checked("Tenor is 4 sharp") and not tab.is_visible(resume)
}
