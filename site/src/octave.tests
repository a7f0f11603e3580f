import test_tabs { BrowserTab, css, open_blank_tab, open_tab, wait }
import ./helpers { FakeSpeaker, blow, loudest, open_first, pencil_in, sing }
import ./shows { Show }
import ./speaker { Speaker }
import ./synth { Sound }
import ./tuning { hertz }

with test_tabs, Speaker = FakeSpeaker {}

const octave_up = "Octave up"

fn notes(tab: BrowserTab) -> List<Text> { tab.texts(css(".note strong")) }

fn frequencies(tab: BrowserTab) -> List<Text> { tab.texts(css(".mouthpiece small")) }

// The note that each singer ends on, which is the first of his eight harmonics.
fn voices(sound: Sound) -> List<F64> { [0, 8, 16, 24].map(at => hertz(sound.tones[at].pitch)) }

test "the switch is off at first, and renames the pipe's notes for no breath" {
  tab = open_first()
  expect not tab.is_checked(octave_up) and notes(tab) == ["G3", "B3", "D4", "F4"]
  tab.click(octave_up)
  expect tab.is_checked(octave_up) and notes(tab) == ["G4", "B4", "D5", "F5"]
  tab.click(css(".note", showing: "D5"))
  expect frequencies(tab) == ["587.75 Hz", "588.00 Hz", "588.25 Hz"]
  expect tab.texts(css(".breaths")) == ["6 breaths left"]
}

test "a breath sounds an octave up, with the pulses that it had" {
  tab = open_first()
  tab.click(octave_up)
  blow(tab, "G4")
  expect loudest(Speaker.play.calls[0].args.sound) == [392.0, 392.0]
  expect tab.name_of(css("#latest-entry .strand")) == "A steady tone"
  expect tab.texts(css(".breaths")) == ["5 breaths left"]
  blow(tab, "D5", "1 sharp")
  expect loudest(Speaker.play.calls[1].args.sound) == [588.25, 587.5]
  expect tab.name_of(css("#latest-entry .strand")) == "3 pulses"
}

fn expect_breath_named(tab: BrowserTab, name: Str, other_name: Str) {
  expect tab.texts(css("#report li"))
    == ["The Bass can't be 1 sharp: {name} true alone rules that out."]
  expect tab.texts(css(".entry strong")) == ["{name}, true"]
  expect tab.is_visible("Replay {name}, true") and tab.is_visible("Check my count of {name}, true")
  expect tab.texts(css(".caption")) == ["What you hear at {name}, true"]
  expect tab.screen().contains(name) and not tab.screen().contains(other_name)
}

test "a breath that's been spent is renamed everywhere, and is still free to hear again" {
  tab = open_first()
  blow(tab, "G3")
  pencil_in(tab, ["Bass in tune", "Bass 1 sharp"])
  tab.click("Check my working")
  expect_breath_named(tab, "G3", "G4")
  tab.click(octave_up)
  expect_breath_named(tab, "G4", "G3")
  tab.click(each("Hear again", "Replay G4, true"))
  wait(4100ms)
  expect loudest(Speaker.play.calls[1].args.sound) == [392.0, 392.0]
  expect tab.texts(css(".breaths")) == ["5 breaths left"]
  tab.click(octave_up)
  expect_breath_named(tab, "G3", "G4")
}

test "a hint that's showing is renamed" {
  tab = open_first()
  blow(tab, "D4")
  tab.click("Hint")
  expect tab.texts(css(".tip")) == ["Try the pipe at D4, 1 flat. That should tell you the most."]
  tab.click(octave_up)
  expect tab.texts(css(".tip")) == ["Try the pipe at D5, 1 flat. That should tell you the most."]
}

test "the chord, the take and the encore are sung an octave up" {
  tab = open_first()
  tab.click(octave_up)
  tab.click("Hear the chord")
  expect voices(Speaker.play.calls[0].args.sound) == [392.0, 490.0, 587.5, 686.0]
  tab.click("Lead is 2 flat")
  sing(tab)
  expect tab.is_visible("It rings!")
  expect tab.is_visible("All four voices lock, and it took you 0 breaths.")
  expect voices(Speaker.play.calls[1].args.sound) == [392.0, 490.0, 588.0, 686.0]
  tab.click("Encore")
  expect voices(Speaker.play.calls[2].args.sound) == [392.0, 490.0, 588.0, 686.0]
}

test "a sour take stays sour, and is looked back on and heard in tune an octave up" {
  tab = open_first()
  blow(tab, "G3")
  tab.click("Bass is 1 sharp")
  sing(tab)
  rest = "true your marks would have given 1 pulse, but you heard 0 pulses."
  expect tab.is_visible("Still sour") and tab.texts(css(".looking-back span")) == ["At G3 {rest}"]
  tab.click(octave_up)
  expect tab.is_visible("Still sour") and tab.texts(css(".looking-back span")) == ["At G4 {rest}"]
  expect tab.is_disabled("Sing it!")
  tab.click("Hear it in tune")
  expect voices(Speaker.play.calls[2].args.sound) == [392.0, 490.0, 588.0, 686.0]
}

test "looking back renames a setting that was never tried" {
  tab = open_first()
  tab.click("Bass is 1 sharp")
  sing(tab)
  expect tab.has_text(css(".looking-back"), "but G3 true would have told")
  tab.click(octave_up)
  expect tab.has_text(css(".looking-back"), "but G4 true would have told")
}

test "the example in How to play goes up too" {
  tab = open_tab("/")
  for control in [octave_up, "How to play", "Listen"] { tab.click(control) }
  expect loudest(Speaker.play.calls[0].args.sound) == [588.0, 587.25]
  expect tab.name_of(css(".example .strand")) == "3 pulses"
}

test "the switch is beside the mute button on any screen, and a finger can flip it" {
  set_time_limit(120s)
  tab = open_blank_tab()
  tab.add_touch_screen()
  tab.resize(each(320, 430, 700, 1280), 600)
  tab.visit("/?show=1")
  (label, mute) = (tab.bounding_box(css("label", showing: octave_up)), tab.bounding_box("Mute"))
  expect label.y.is_near(mute.y, 1.0) and label.height >= mute.height
  expect 0.0 <= mute.x - (label.x + label.width) <= 10.0
  tab.tap(octave_up)
  expect notes(tab)[0] == "G4" and not tab.overflows_horizontally(css("html, .paper"))
}

test "every note of every pipe keeps its letter, and goes up by one in its number" {
  tab = open_tab("/")
  for show in Show.all {
    tab.visit("/?show={show.number()}")
    usual = notes(tab)
    tab.click(octave_up)
    expect notes(tab) == usual.map(name => name.replace("4", "5").replace("3", "4"))
    tab.click(octave_up)
    expect notes(tab) == usual and usual.size == show.pipe_notes().size
  }
}

test "tabs share the switch, a reload keeps it, and a link doesn't carry it" {
  (tab, other) = (open_tab("/?show=3&quartet=7"), open_tab("/?show=3&quartet=7"))
  tab.click(octave_up)
  for seen in [other, tab] {
    expect notes(seen) == ["F4", "C5", "F5", "A5"] and frequencies(seen)[1] == "349.00 Hz"
    expect seen.texts(css(".note.chosen .voice")) == ["Bass"]
    seen.reload()
    expect seen.is_checked(octave_up) and notes(seen) == ["F4", "C5", "F5", "A5"]
  }

  tab.click("Bass is 1 flat")
  sing(tab)
  tab.click("Challenge a friend")
  expect (tab.copied() else "").ends_with("/?show=3&quartet=7")
  expect not open_tab("/?show=3&quartet=7", browser: "friend").is_checked(octave_up)
  other.click(octave_up)
  expect not tab.is_checked(octave_up)
}

// In this show F4 is the third note, but an octave up it's the first.
test "a breath goes with its note, and not with the name that it had" {
  tab = open_tab("/?show=3&quartet=7")
  blow(tab, "F4")
  tab.click(octave_up)
  expect tab.texts(css(".note.chosen strong")) == ["F5"] and tab.is_visible("Hear again")
  blow(tab, "F4")
  expect tab.texts(css(".entry strong")) == ["F4, true", "F5, true"]
  expect tab.texts(css(".breaths")) == ["6 breaths left"]
}

test "a breath finishes as it began, under its new name, whichever tab flips the switch" {
  (tab, other) = (open_first(), open_tab("/"))
  tab.click(css(".note", showing: "D4"))
  tab.click("Blow")
  wait(1s)
  (stops, blend) = (Speaker.stop.calls.size, tab.attribute(css(".blend"), "points"))
  [tab, other][each(0, 1)].click(octave_up)
  expect tab.texts(css(".caption")) == ["What you hear at D5, true"]
  expect tab.attribute(css(".blend"), "points") == blend
  wait(2800ms)
  expect tab.count(css(".entry.sounding")) == 1 and tab.is_disabled("Hint")
  wait(400ms)
  expect tab.count(css(".entry.sounding")) == 0 and tab.is_enabled("Hint")
  expect Speaker.play.calls.size == 1 and Speaker.stop.calls.size == stops
}

fn flip_and_expect_the_same_round(tab: BrowserTab) {
  slots = ["evening", "pencil marks"]
  shown = css(".breaths, .ruler .chosen, .pencilled, #verdict, .truth, .record")
  before = (slots.map(slot => tab.stored(:local, slot)), tab.texts(shown))
  tab.click(octave_up)
  expect (slots.map(slot => tab.stored(:local, slot)), tab.texts(shown)) == before
}

test "at no point in a round does the switch change a breath, a mark, the verdict or the record" {
  tab = open_first()
  flip_and_expect_the_same_round(tab)
  pencil_in(tab, ["Lead 2 sharp"])
  for control in ["Blow", "Lead is 2 flat", "Sing it!"] {
    tab.click(control)
    flip_and_expect_the_same_round(tab)
    wait(5s)
    flip_and_expect_the_same_round(tab)
  }

  expect tab.name_of(css(".record")) == "Rung in 1 breath"
}

test "a tab that slept through the flip, or can't save it, still plays what it shows" {
  tab = open_first()
  if each(true, false) {
    tab.store(:local, "octave up", "true", is_heard: false)
  } else {
    tab.set_storage_full(true)
    tab.click(octave_up)
  }

  tab.click("Blow")
  (name, pitch) = if tab.is_checked(octave_up) { ("G4", 392.0) } else { ("G3", 196.0) }
  expect notes(tab)[0] == name and loudest(Speaker.play.calls[0].args.sound) == [pitch, pitch]
}
