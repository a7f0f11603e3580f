import test_tabs { css, open_tab, wait }
import ./helpers { FakeSpeaker, go_to }
import ./speaker { Speaker }

with test_tabs, Speaker = FakeSpeaker {}

test "leaving in the middle of a breath stops it" {
  tab = open_tab("/")
  tab.click("Blow")
  wait(1s)
  go_to(tab, "Hide and Seek")
  expect tab.count(css(".barber.resting")) == 4 and tab.count(css(".entry, .blend")) == 0
  go_to(tab, "One Bad Apple")
  expect tab.count(css(".entry")) == 1 and tab.is_enabled("Hint")
}
