import test_tabs { css, open_tab, role, wait }
import ./helpers { FakeSpeaker, loudest, number, open_first, set_pipe }
import ./speaker { Speaker }

with test_tabs, Speaker = FakeSpeaker {}

test "the example shows and sounds its singer's pulses, and costs no breath" {
  tab = open_tab("/")
  tab.click("How to play")
  expect tab.name_of(css(".example .strand")) == "3 pulses"
  tab.type("The singer's error", "4")
  expect tab.name_of(css(".example .strand")) == "4 pulses"
  expect tab.texts(css(".example strong")) == ["4 sharp"]
  tab.click("Listen")
  expect loudest(Speaker.play.calls[0].args.sound) == [294.0, 295.0]

  stops = Speaker.stop.calls.size
  tab.press("escape")
  expect tab.count(role(:dialog)) == 0 and Speaker.stop.calls.size == stops + 1
  expect tab.texts(css(".breaths")) == ["6 breaths left"]
}

test "moving the example's slider stops its sound, and draws the new pulses whole" {
  tab = open_first()
  tab.click("How to play")
  tab.click("Listen")
  wait(1s)
  expect 94.0 < number(tab, ".example .heard", "width") <= 100.0
  stops = Speaker.stop.calls.size
  tab.type("The singer's error", "2")
  expect Speaker.stop.calls.size == stops + 1 and Speaker.play.calls.size == 1
  expect tab.name_of(css(".example .strand")) == "2 pulses"
  expect number(tab, ".example .heard", "width") == 400.0
  tab.click("Got it")
  expect tab.texts(css(".breaths")) == ["6 breaths left"]
}

test "a breath sounds on, and is drawn as it goes, while the guide is opened and closed" {
  tab = open_first()
  set_pipe(tab, "D4", "true")
  tab.click("Blow")
  wait(1s)
  stops = Speaker.stop.calls.size
  tab.click("How to play")
  tab.click("Got it")
  for width in [200.0, 300.0] {
    wait(1s)
    expect width - 6.0 < number(tab, ".entry .heard", "width") <= width
  }

  wait(900ms)
  expect tab.count(css(".humming")) == 4 and tab.count(css(".entry.sounding")) == 1
  wait(200ms)
  expect tab.count(css(".humming, .sounding")) == 0 and Speaker.stop.calls.size == stops
  expect tab.texts(css(".breaths")) == ["5 breaths left"]
}

test "the guide explains the pencil and the check, by the names of their controls" {
  tab = open_tab("/")
  names = ["Use the pencil", "Check my working"]
  expect names.all(name => tab.is_visible(name))
  tab.click("How to play")
  expect names.all(name => tab.has_text(role(:dialog), "“{name}”"))
}

test "the advice on headphones mentions the octave switch" {
  tab = open_tab("/")
  expect tab.is_visible("Octave up")
  tab.click("How to play")
  expect tab.has_text(css(".guide p", showing: "Headphones"), "“Octave up”")
}
