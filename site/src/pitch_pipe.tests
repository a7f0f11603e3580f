import test_tabs { css, open_tab, wait }
import ./helpers { FakeSpeaker, blow, loudest, open_first, set_pipe }
import ./speaker { Speaker }

with test_tabs, Speaker = FakeSpeaker {}

test "each note names the singers and the overtones that it meets" {
  tab = open_tab("/?show=5")
  expect tab.texts(css(".note strong")) == ["D4", "A4"]
  expect tab.texts(css(".note:first-child .voice")) == ["Bass ×2", "Lead"]
  expect tab.texts(css(".note:last-child .voice")) == ["Bass ×3", "Baritone ×2", "Tenor"]
}

test "the pipe sounds the frequency that it shows" {
  tab = open_first()
  blow(tab, "D4", "1 sharp")
  expect tab.texts(css(".mouthpiece small")) == ["293.75 Hz", "294.00 Hz", "294.25 Hz"]
  expect loudest(Speaker.play.calls[0].args.sound) == [294.25, 293.5]
}

test "a double click spends one breath" {
  tab = open_tab("/")
  expect tab.texts(css(".breaths")) == ["6 breaths left"]
  tab.double_click("Blow")
  wait(5s)
  expect tab.texts(css(".breaths")) == ["5 breaths left"]
  expect tab.count(css(".breaths .spent")) == 1
}

test "with no breath left, only a setting that's been tried can be heard" {
  tab = open_tab("/?show=5")
  for bend in ["1 flat", "true", "1 sharp"] { blow(tab, "D4", bend) }
  for bend in ["1 flat", "true"] { blow(tab, "A4", bend) }
  set_pipe(tab, "A4", "1 sharp")
  expect tab.is_disabled("Out of breath")
  set_pipe(tab, "D4", "true")
  tab.click("Hear again")
  expect Speaker.play.calls.size == 6 and tab.texts(css(".breaths")) == ["0 breaths left"]
}
