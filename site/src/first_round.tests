import test_tabs { css, open_tab, wait }
import ./helpers { FakeSpeaker, blow, sing }
import ./speaker { Speaker }

with test_tabs, Speaker = FakeSpeaker {}

test "README.md's first round plays just as it's shown" {
  tab = open_tab("/?show=1&quartet=1")
  latest = css("#latest-entry .strand")
  expect tab.texts(css(".breaths")) == ["6 breaths left"]
  expect tab.texts(css(".note.chosen :is(strong, .voice)")) == ["G3", "Bass"]
  tab.click("Blow")
  wait(4100ms)
  expect tab.name_of(latest) == "A steady tone"
  blow(tab, "D4")
  expect tab.name_of(latest) == "2 pulses" and tab.texts(css(".note.chosen .voice")) == ["Lead"]
  blow(tab, "D4", "1 flat")
  expect tab.name_of(latest) == "1 pulse"
  tab.click(css(".ruler.lead .choice", text: "♭2"))
  sing(tab)
  expect tab.texts(css("#verdict, #verdict + p"))
    == ["It rings!", "All four voices lock, and it took you 3 breaths."]
}
