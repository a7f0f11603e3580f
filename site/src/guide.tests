import test_tabs { css, open_tab, role }
import ./helpers { FakeSpeaker, loudest }
import ./speaker { Speaker }

with test_tabs, Speaker = FakeSpeaker {}

test "the example shows and sounds its singer's pulses, and costs no breath" {
  tab = open_tab("/")
  tab.click("How to play")
  expect tab.name_of(css(".example .strand")) == "3 pulses"
  tab.type("The singer's error", "4")
  expect tab.name_of(css(".example .strand")) == "4 pulses"
  expect tab.texts(css(".example strong")) == ["4 sharp"]
  tab.click("Listen")
  expect loudest(Speaker.play.calls[0].args.sound) == [294.0, 295.0]

  stops = Speaker.stop.calls.size
  tab.press("escape")
  expect tab.count(role(:dialog)) == 0 and Speaker.stop.calls.size == stops + 1
  expect tab.texts(css(".breaths")) == ["6 breaths left"]
}

test "the guide explains the pencil and the check, by the names of their controls" {
  tab = open_tab("/")
  names = ["Use the pencil", "Check my working"]
  expect names.all(name => tab.is_visible(name))
  tab.click("How to play")
  expect names.all(name => tab.has_text(role(:dialog), "“{name}”"))
}

test "the advice on headphones mentions the octave switch" {
  tab = open_tab("/")
  expect tab.is_visible("Octave up")
  tab.click("How to play")
  expect tab.has_text(css(".guide p", showing: "Headphones"), "“Octave up”")
}
