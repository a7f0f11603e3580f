import test_tabs { BrowserTab, css, open_tab, wait }
import ./helpers { FakeSpeaker, blow, hear_chord, open_first, show_tab }
import ./sounds
import ./speaker { Speaker }
import ./tuning { Tuning }

with test_tabs, Speaker = FakeSpeaker {}

fn begin_a_sour_take() -> BrowserTab {
  tab = open_first()
  blow(tab, "D4")
  tab.click("Lead is 2 sharp")
  tab.click("Sing it!")
  tab
}

fn leave_a_round_unfinished() {
  tab = open_tab("/?show=1&quartet=55")
  tab.click("Blow")
  tab.close()
}

test "a second tap doesn't cut off the take, then or later" {
  tab = begin_a_sour_take()
  stops = Speaker.stop.calls.size
  second_show = show_tab("Double Trouble")
  for control in ["Hear again", "Replay D4, true", "Hear the chord", second_show] {
    wait(500ms)
    if tab.is_enabled(control) { tab.click(control) }
    expect tab.count(css(".singing")) == 4 and tab.texts(css(".caption")) == ["Here it comes…"]
  }

  // The singers arrive 2.4 seconds into their take.
  wait(300ms)
  expect tab.count(css("#verdict")) == 0
  wait(200ms)
  expect tab.texts(css("#verdict")) == ["Still sour"]
  wait(1s)
  expect Speaker.play.calls.size == 2 and Speaker.stop.calls.size == stops
  expect tab.has_text(css("[aria-selected=true]"), "One Bad Apple")
  tab.click("Replay D4, true")
  expect Speaker.play.calls.size == 3 and tab.count(css(".entry.sounding")) == 1
}

// This goes by Tab, so that it also meets any control that's added later, and those in How to play.
test "no control but mute touches the take, or its quartet, before the verdict" {
  set_time_limit(120s)
  leave_a_round_unfinished()
  tab = begin_a_sour_take()
  expect tab.is_visible("Resume an unfinished quartet")
  stops = Speaker.stop.calls.size
  key = each("space", "right")
  var passes = 0
  while passes < 2 {
    tab.press("tab")
    if tab.count(css("[aria-label=Mute]:focus")) == 1 {
      passes += 1
      continue
    }

    tab.press(key)
    expect Speaker.play.calls.size == 3 and Speaker.stop.calls.size == stops
    expect tab.count(css(".singing")) == 4 and tab.count(css("#verdict")) == 0
  }

  wait(2500ms)
  expect tab.count(css("#verdict", text: "Still sour")) == 1
    and tab.count(css(".sheepish.lead")) == 1
  expect Speaker.play.calls.size == 3 and Speaker.stop.calls.size == stops
}

test "what can't be pressed during the take says so, and mute and Octave up still work" {
  leave_a_round_unfinished()
  tab = begin_a_sour_take()
  second_show = show_tab("Double Trouble")
  for control in ["Hear again", "Replay D4, true", "Hear the chord", css(".resume"), second_show] {
    expect tab.is_disabled(control)
  }

  stops = Speaker.stop.calls.size
  tab.click("Octave up")
  tab.click("Mute")
  expect tab.texts(css(".entry strong")) == ["D5, true"] and Speaker.stop.calls.size == stops + 1
  tab.click("How to play")
  expect tab.is_disabled("Listen") and tab.count(css("#verdict")) == 0
  wait(2500ms)
  expect tab.is_enabled("Listen")
  tab.click("Got it")
  for control in ["Replay D5, true", "Hear the chord", css(".resume"), second_show] {
    expect tab.is_enabled(control)
  }
}

test "a sound in another tab neither cuts off the take nor brings its verdict sooner" {
  (tab, other) = (open_first(), open_first())
  tab.set_frame_rate(100)
  tab.click("Lead is 2 flat")
  tab.click("Sing it!")
  wait(500ms)
  stops = Speaker.stop.calls.size
  expect hear_chord(other) == sounds.chord(:bad_apple, :usual, Tuning { lead: -2 })
  expect other.texts(css(".caption")) == ["Listen to it churn"]
  always(
    () => tab.count(css("#verdict")) == 0 and tab.texts(css(".caption")) == ["Here it comes…"],
    () => wait(1890ms),
  )

  wait(20ms)
  expect tab.texts(css("#verdict")) == ["It rings!"]

  // The one stop is the other tab's, as it made way for its chord.
  expect Speaker.stop.calls.size == stops + 1
}
