import test_tabs { BrowserTab, css, wait }
import ./helpers {
  FakeSpeaker, blow, drawn_levels, number, open_first, open_quartet, set_pipe, sing,
}
import ./listening
import ./speaker { Speaker }
import ./tuning { Tuning }

with test_tabs, Speaker = FakeSpeaker {}

// Counts the beads in one strand of the newest entry, by their shape alone.
fn beads(tab: BrowserTab, strand: Int) -> Int {
  levels = drawn_levels(tab, ".entry:first-child > svg:nth-of-type({strand}) polygon", 26.0)
  var count = 0
  for index in 1..levels.size {
    if levels[index - 1] < 0.6 <= levels[index] { count += 1 }
  }

  count
}

test "a flat lead throbs faster against a sharp pipe, and the others hold steady" {
  tab = open_first()
  blow(tab, "G3")
  expect beads(tab, 1) == 0 and tab.name_of(css(".entry .strand")) == "A steady tone"
  blow(tab, "D4")
  expect beads(tab, 1) == 2
  blow(tab, "D4", "1 sharp")
  expect beads(tab, 1) == 3 and tab.name_of(css(".entry:first-child .strand")) == "3 pulses"
  expect tab.texts(css(".entry strong")) == ["D4, 1 sharp", "D4, true", "G3, true"]
}

test "the beads swell and fade with the samples that went to the speaker" {
  tab = open_quartet(:double_trouble, 1, Tuning { bass: -4, baritone: -5 })
  blow(tab, "B♭4", "1 sharp")
  expect beads(tab, 1) == 11
  sound = Speaker.play.calls[0].args.sound
  samples = sound.samples()
  levels = drawn_levels(tab, ".entry polygon", 26.0)
  for index in 8..levels.size - 8 {
    heard = listening.loudness(sound, samples, 466.25, F64(index) / F64(levels.size - 1))
    expect heard.is_near(levels[index], 0.03)
  }
}

test "overlapping singers get a strand each, slowest first" {
  tab = open_quartet(:last_chord, 7, Tuning { bass: -3, baritone: 1, lead: -2, tenor: 5 })
  blow(tab, "A4", "1 flat")
  expect [1, 2, 3].map(strand => beads(tab, strand)) == [3, 6, 8]
  tab.click("Check my count of A4, 1 flat")
  expect tab.texts(css(".meaning"))
    == ["3, 6 and 8 pulses. Bass is 3 flat. Baritone is 2 flat or 1 sharp. Tenor is 5 sharp."]
}

test "the count offers no error that its own breath rules out, but ignores all else" {
  tab = open_quartet(:last_chord, 7, Tuning { bass: -3, baritone: 1, lead: -2, tenor: 5 })
  for (note, bend) in [("D4", "true"), ("A4", "true"), ("A4", "1 sharp")] { blow(tab, note, bend) }
  tab.click("Count for me")
  expect tab.texts(css(".meaning"))[0]
    == "1, 4 and 10 pulses. Bass is 3 flat. Baritone is in tune or 1 sharp."
      + " Tenor is 3 flat or 5 sharp."
}

test "every count from 0 to 16 is drawn, numbered and sounded" {
  // On A4 the Bass's error is tripled, the Baritone's is doubled, and the Tenor's is as it is.
  (seed, errors, readings) = each(
    (7, Tuning { bass: -3, baritone: 1, lead: -2, tenor: 5 }, [[3, 6, 8], [2, 5, 9], [1, 4, 10]]),
    (
      77,
      Tuning { bass: -4, baritone: -3, lead: -4, tenor: -5 },
      [[4, 5, 11], [5, 6, 12], [6, 7, 13]],
    ),
    (90, Tuning { bass: 5, baritone: 3, lead: 5, tenor: -1 }, [[0, 7, 16], [1, 6, 15], [2, 5, 14]]),
  )

  tab = open_quartet(:last_chord, seed, errors)
  tab.click("Count for me")
  for index, bend in ["1 flat", "true", "1 sharp"] {
    blow(tab, "A4", bend)
    for strand, count in readings[index] {
      expect beads(tab, strand + 1) == count
      numbers = tab.texts(css(".entry:first-child > svg:nth-of-type({strand + 1}) text"))
      expect numbers == if count == 0 { ["steady"] } else { List.filled_by(count, n => "{n + 1}") }
    }

    tones = Speaker.play.calls.last()?.args.sound.tones else panic("nothing sounded")
    distances = tones.map(tone => (tone.pitch - tones[0].pitch).abs()).sorted()
    expect distances[1..4] == readings[index]
  }
}

test "an entry replays its own breath, however the pipe is set, and even after the take" {
  tab = open_first()
  blow(tab, "D4", "1 sharp")
  set_pipe(tab, "G3", "1 flat")
  tab.click("Lead is 2 flat")
  tab.click("Replay D4, 1 sharp")
  sing(tab)
  tab.click("Replay D4, 1 sharp")
  sounds = Speaker.play.calls.map(call => call.args.sound)
  expect sounds.size == 4 and sounds[1] == sounds[0] and sounds[3] == sounds[0]
}

test "the counting is left to the player until they ask" {
  tab = open_first()
  blow(tab, "D4", "1 flat")
  blow(tab, "D4")
  expect tab.count(css(".entry text")) == 0 and tab.count(css(".meaning")) == 0
  tab.click("Check my count of D4, true")
  expect tab.texts(css(".entry text")) == ["1", "2"]
  expect tab.attribute(css(".entry text", text: "2"), "x") == "300"
  tab.click("Count for me")
  expect tab.texts(css(".meaning"))
    == ["2 pulses. Lead is 2 flat or 2 sharp.", "1 pulse. Lead is 2 flat or in tune."]
}

test "a strand is drawn as it's heard, and is finished if another breath cuts it off" {
  tab = open_first()
  tab.click("Blow")
  wait(1s)
  expect 94.0 < number(tab, ".entry .heard", "width") <= 100.0
  set_pipe(tab, "D4", "true")
  tab.click("Blow")
  expect number(tab, ".entry:first-child .heard", "width") == 0.0
  expect number(tab, ".entry:last-child .heard", "width") == 400.0
  tab.click("Replay G3, true")
  expect number(tab, ".entry:last-child .heard", "width") == 0.0
  expect Speaker.play.calls[2].args.sound == Speaker.play.calls[0].args.sound
  expect tab.texts(css(".breaths")) == ["4 breaths left"]
}
