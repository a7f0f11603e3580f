import test_tabs { BrowserTab, css, wait }
import ./helpers {
  FakeSpeaker, blow, drawn_levels, number, open_first, open_quartet, set_pipe, sing,
}
import ./listening
import ./speaker { Speaker }
import ./tuning { Singer, Tuning }

with test_tabs, Speaker = FakeSpeaker {}

test "the sign draws the blend that went to the speaker" {
  tab = open_quartet(:last_chord, 7, Tuning { bass: -3, baritone: 1, lead: -2, tenor: 5 })
  blow(tab, "A4", "1 flat")
  set_pipe(tab, "D4", "true")
  expect tab.texts(css(".caption")) == ["What you hear at A4, 1 flat: 3 voices at once"]
  sound = Speaker.play.calls[0].args.sound
  samples = sound.samples()
  levels = drawn_levels(tab, ".blend", 56.0)
  for index in 15..levels.size - 15 {
    heard = listening.loudness(sound, samples, 440.75, F64(index) / F64(levels.size - 1))
    expect heard.is_near(levels[index], 0.03)
  }
}

test "the sign keeps pace with a breath, and with the slide" {
  tab = open_first()
  tab.click("Blow")
  wait(3s)

  // The sign is 560 wide, and may be a frame behind.
  expect 413.0 <= number(tab, "svg:has(> .blend)", "width") <= 420.0
  expect number(tab, ".needle", "x1") == number(tab, "svg:has(> .blend)", "width")
  tab.click("Lead is 2 flat")
  sing(tab)
  expect 206.5 <= number(tab, "svg:has(> g > .pitch)", "width") <= 210.0
}

test "the lights follow the pipe, but stay put during a breath" {
  tab = open_quartet(:hide_and_seek, 0, Tuning { bass: -5, baritone: 4, tenor: 2 })
  set_pipe(tab, "F4", "true")
  expect tab.count(css(".lit")) == 2 and tab.count(css(".lit:is(.bass, .lead)")) == 2
  tab.click("Blow")
  set_pipe(tab, "A4", "true")
  expect tab.count(css(".lit:is(.bass, .lead)")) == 2 and tab.count(css(".dim .tenor")) == 1
  wait(5s)
  expect tab.count(css(".lit")) == 1 and tab.count(css(".lit.tenor")) == 1
}

test "clicking a barber sets the pipe to each of his notes in turn" {
  tab = open_quartet(:hide_and_seek, 0, Tuning { bass: -5, baritone: 4, tenor: 2 })
  for (singer, note) in [("tenor", "A4"), ("bass", "F3"), ("bass", "F4"), ("bass", "F3")] {
    tab.click(css(".{singer} .nose"))
    expect tab.texts(css(".note:has(:checked) strong")) == [note]
  }
}

test "in either octave, a singer's mouth opens on each pulse and closes between them" {
  tab = open_first()
  note = each("D4", "D5")
  if note == "D5" { tab.click("Octave up") }
  set_pipe(tab, note, "true")
  tab.click("Blow")
  for is_open in [true, false, true] {
    wait(1s)
    gape = number(tab, ".lead .mouth", "ry")
    expect if is_open { gape > 12.0 } else { gape < 3.0 }
    for singer in ["bass", "baritone", "tenor"] {
      expect number(tab, ".{singer} .mouth", "ry") == 3.1
    }
  }
}

test "singers who share a note move as one, with the blend, and the others keep still" {
  tab = open_quartet(:last_chord, 7, Tuning { bass: -3, baritone: 1, lead: -2, tenor: 5 })
  set_pipe(tab, "A4", "1 flat")
  tab.click("Blow")
  sound = Speaker.play.calls[0].args.sound
  samples = sound.samples()
  for _ in 0..10 {
    wait(350ms)
    progress = number(tab, ".entry > svg:nth-of-type(1) .heard", "width") / 400.0
    heard = listening.loudness(sound, samples, 440.75, progress)
    [bass, baritone, lead, tenor] = Singer.all.map(
      singer => number(tab, ".{singer.name} .mouth", "ry")
    ) else panic("there are four singers")
    expect bass == baritone == tenor and lead == 3.1
    expect ((bass - 2.0) / 11.0).is_near(heard, 0.03)
  }
}

test "the graph and the faces show who's still off, and then the chord locking" {
  tab = open_quartet(:double_trouble, 2, Tuning { lead: 3, tenor: -2 })
  tab.click("Lead is 3 sharp")
  tab.click("Tenor is 1 flat")
  sing(tab)
  expect tab.attribute(css(".pitch.lead"), "points") == "0,-27 98,-27 168,0 560,0"
  expect tab.attribute(css(".pitch.tenor"), "points") == "0,18 98,18 168,9 560,9"
  expect tab.count(css(".sheepish.tenor")) == 1 and tab.count(css(".wincing")) == 3
  expect tab.count(css(".locked, .confetti")) == 0

  tab.click("Hear it in tune")
  expect tab.count(css(".singing")) == 4 and tab.texts(css(".caption")) == ["Here it comes…"]
  wait(3s)
  expect tab.attribute(css(".pitch.tenor"), "points") == "0,18 98,18 168,0 560,0"
  expect tab.count(css(".beaming")) == 4 and tab.count(css(".locked")) == 1
}

// The graph's furthest pitch is 27 from true, and flat is downward.
fn shows_the_lead_four_flat(tab: BrowserTab) -> Bool {
  tab.texts(css(".caption")) == ["Somebody's still off"]
    and tab.attribute(css(".pitch.lead"), "points") == "0,14 98,14 168,27 560,27"
    and tab.count(css(".sheepish.lead")) == 1
    and tab.count(css(".beaming, .locked, .confetti")) == 0
}

test "after Hear it in tune, the stage goes back to the player's own take" {
  tab = open_first()
  tab.click("Lead is 2 sharp")
  sing(tab)
  expect shows_the_lead_four_flat(tab)
  tab.click("Hear it in tune")
  wait(3s)
  expect tab.texts(css(".caption")) == ["Locked and ringing"] and tab.count(css(".confetti")) > 0
  wait(6s)
  expect shows_the_lead_four_flat(tab)

  tab.click("Hear it in tune")
  wait(3s)
  tab.click("Hear the chord")
  expect tab.texts(css(".caption")) == ["Listen to it churn"] and tab.count(css(".singing")) == 4
  wait(4100ms)
  expect shows_the_lead_four_flat(tab)
}

test "however sounds follow a take or cut each other off, the stage ends up agreeing with it" {
  set_time_limit(120s)
  rings = each(false, true)
  tab = open_first()
  tab.set_frame_rate(2)
  blow(tab, "D4")
  tab.click(if rings { "Lead is 2 flat" } else { "Lead is 2 sharp" })
  sing(tab)
  in_tune = if rings { "Encore" } else { "Hear it in tune" }
  replay = "Replay D4, true"
  controls = [in_tune, "Hear the chord", replay, "Listen", "Mute"]

  // A breath stays on the sign until the quartet next sings a take.
  var shows_breath = false
  for first in controls {
    for second in controls {
      for (control, seconds) in [(first, 3), (second, 9)] {
        if control == "Listen" { tab.click("How to play") }
        tab.click(control)
        wait(1s * seconds)
        if control == "Listen" { tab.click("Got it") }
        shows_breath = control == replay or (shows_breath and control != in_tune)
      }

      if shows_breath {
        expect tab.texts(css(".caption")) == ["What you hear at D4, true"]
        expect tab.count(css(".resting")) == 4
      } else if rings {
        expect tab.texts(css(".caption")) == ["Locked and ringing"]
        expect tab.count(css(".beaming")) == 4
      } else {
        expect shows_the_lead_four_flat(tab)
      }
    }
  }
}
