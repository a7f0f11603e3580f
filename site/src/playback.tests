import test_tabs { css, open_tab, wait }
import ./helpers { FakeSpeaker, open_first }
import ./tuning { hertz }

with test_tabs, Speaker = FakeSpeaker {}

test "the barbers sing for as long as the chord sounds" {
  tab = open_tab("/")
  tab.click("Hear the chord")
  expect Speaker.play.calls.size == 1
  wait(3900ms)
  expect tab.count(css(".barber.singing")) == 4
  wait(200ms)
  expect tab.count(css(".barber.resting")) == 4
}

test "the chord has the singers' errors in it, whatever has been marked" {
  tab = open_first()
  tab.click("Lead is 2 flat")
  tab.click("Hear the chord")
  pitches = Speaker.play.calls[0].args.sound.tones.map(tone => hertz(tone.pitch))
  expect pitches.filter(pitch => pitch < 350.0) == [196.0, 245.0, 293.5, 343.0]
}

test "the picture waits for a speaker that's slow to start" {
  tab = open_tab("/")
  Speaker.play.answer_next(:starts_in(500ms))
  tab.click("Hear the chord")
  wait(4400ms)
  expect tab.count(css(".barber.singing")) == 4
  wait(200ms)
  expect tab.count(css(".barber.resting")) == 4
}

test "muting stops the sound but not the picture, and is remembered" {
  tab = open_tab("/")
  tab.click("Hear the chord")
  stops = Speaker.stop.calls.size
  tab.click("Mute")
  expect Speaker.stop.calls.size == stops + 1 and tab.count(css(".barber.singing")) == 4
  tab.reload()
  tab.click("Hear the chord")
  expect Speaker.play.calls.size == 1 and tab.count(css(".barber.singing")) == 4
}

test "muting in another tab stops this one's sound" {
  (tab, other) = (open_tab("/"), open_tab("/"))
  tab.click("Hear the chord")
  stops = Speaker.stop.calls.size
  other.click("Mute")
  expect tab.attribute("Mute", "aria-pressed") == "true" and Speaker.stop.calls.size == stops + 2
}

test "switching to another tab doesn't stop a sound" {
  tab = open_tab("/")
  tab.click("Hear the chord")
  stops = Speaker.stop.calls.size
  tab.hide()
  wait(1s)
  tab.show()
  wait(1s)
  expect tab.count(css(".barber.singing")) == 4
  expect Speaker.stop.calls.size == stops
}
