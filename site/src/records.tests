import test_tabs { css }
import ./helpers { FakeSpeaker, blow, open_first, show_tab, sing }
import ./speaker { Speaker }

with test_tabs, Speaker = FakeSpeaker {}

test "a show that has rung keeps its record through a new quartet" {
  tab = open_first()
  blow(tab, "D4")
  blow(tab, "D4", "1 flat")
  tab.click("Lead is 2 flat")
  expect tab.count(css(".record")) == 0
  sing(tab)
  tab.reload()
  expect tab.texts(css("#verdict")) == ["It rings!"] and tab.count(css(".beaming")) == 4
  tab.click("New quartet")
  expect tab.name_of(css(".record")) == "Rung in 2 breaths"
  expect tab.texts(css(".breaths")) == ["6 breaths left"]
}

test "the keyboard can find out what the number beside a show's bell means" {
  tab = open_first()
  blow(tab, "D4")
  tab.click("Lead is 2 flat")
  sing(tab)
  tab.press_in("New quartet", "enter")
  expect tab.is_visible("Your best: 1 breath")
  tab.press_in(show_tab("One Bad Apple"), "right")
  expect tab.count(css(".best")) == 0
}
