import test_tabs { BrowserTab, css, open_tab, wait }
import ./helpers { FakeSpeaker, blow, open_first, open_quartet, pencil_in, pencilled, show_tab }
import ./speaker { Speaker }
import ./tuning { Tuning }

with test_tabs, Speaker = FakeSpeaker {}

const button = "Check my working"

fn shown(tab: BrowserTab) -> List<Text> { tab.texts(css("#report [role=status] li")) }

fn checked(tab: BrowserTab) -> List<Text> {
  tab.click(button)
  shown(tab)
}

test "the check follows the Lead from a missing mark to one that's ruled out, and costs nothing" {
  tab = open_first()
  blow(tab, "D4")
  pencil_in(tab, ["Lead 2 flat"])
  expect checked(tab) == ["At least one possible mark for the Lead isn't pencilled in."]
  pencil_in(tab, ["Lead 2 sharp"])
  expect checked(tab) == ["Your working for the Lead is right."]
  blow(tab, "D4", "1 sharp")
  expect shown(tab).is_empty()
  expect checked(tab) == ["The Lead can't be 2 sharp: D4 1 sharp alone rules that out."]
  expect tab.texts(css(".breaths")) == ["4 breaths left"]
  expect tab.texts(css(".ruler .chosen")) == ["0", "0", "0", "0"]
  expect pencilled(tab) == ["Lead ♭2", "Lead ♯2"]
}

test "a mark may be ruled out only by two breaths and the number who are off" {
  tab = open_quartet(:double_trouble, 2, Tuning { lead: 3, tenor: -2 })
  for note in ["F4", "D4", "A♭4"] { blow(tab, note) }
  pencil_in(tab, ["Bass 1 flat", "Baritone in tune", "Baritone 1 sharp"])
  expect checked(tab) == [
    "The Bass can't be 1 flat: F4 true alone rules that out.",
    "At least one possible mark for the Bass isn't pencilled in.",
    "The Baritone can't be 1 sharp: D4 true and A♭4 true together rule that out.",
  ]
  expect tab.texts(css(".findings p")) == ["Going by what you've heard, with 2 singers off:"]
}

test "a reason may need no breath, and the earliest is named where several would do" {
  tab = open_quartet(:last_chord, 7, Tuning { bass: -3, baritone: 1, lead: -2, tenor: 5 })
  for (note, bend) in [("D4", "true"), ("A4", "true"), ("A4", "1 sharp")] { blow(tab, note, bend) }
  pencil_in(tab, ["Bass 3 flat", "Bass in tune", "Bass 1 sharp", "Bass 3 sharp"])
  expect checked(tab) == [
    "The Bass can't be in tune: all four are off.",
    "The Bass can't be 1 sharp: D4 true alone rules that out.",
    "The Bass can't be 3 sharp: A4 1 sharp alone rules that out.",
  ]

  // Marks that have the same reason share a sentence.
  pencil_in(tab, ["Bass 5 sharp", "Bass 4 sharp"])
  expect checked(tab)[1]
    == "The Bass can't be 1 sharp, 4 sharp or 5 sharp: D4 true alone rules that out."
}

test "there's no check with nothing pencilled, during a breath's first hearing or after the take" {
  tab = open_first()
  expect tab.is_disabled(button)
  pencil_in(tab, ["Bass 1 flat"])
  expect tab.is_enabled(button)
  tab.click("Blow")
  wait(3s)
  expect tab.is_disabled(button)

  // A breath that's begun again hasn't yet been heard to its end.
  tab.click("Hear again")
  wait(3900ms)
  expect tab.is_disabled(button)
  wait(200ms)
  tab.click("Hear again")
  expect tab.is_enabled(button)
  tab.click("Lead is 2 flat")
  tab.click("Sing it!")
  expect tab.is_disabled(button)
}

test "the report stays through whatever doesn't bear on it" {
  tab = open_first()
  blow(tab, "D4")
  pencil_in(tab, ["Lead 2 flat", "Lead 2 sharp"])
  tab.click(button)
  for name in ["Lead is 1 flat", "Hear again", "Hint", "Use the pencil", "Count for me"] {
    tab.click(name)
    expect shown(tab) == ["Your working for the Lead is right."]
  }
}

type Move = pencil_and_rub_out | breathe | take_the_take

test "the report goes for good at a pencil mark, a breath or the take, in this tab or another" {
  set_time_limit(120s)
  tab = open_first()
  mover = if each(false, true) { open_tab("/") } else { tab }
  mover.set_frame_rate(4)
  tab.click("Lead is 2 flat")
  pencil_in(tab, ["Lead 2 flat"])
  expect checked(tab).size == 1
  match each(Move.all) {
    :pencil_and_rub_out => pencil_in(mover, ["Bass 1 flat", "Bass 1 flat"])
    :breathe => mover.click("Blow")
    :take_the_take => mover.click("Sing it!")
  }

  expect shown(tab).is_empty()
  wait(5s)
  expect shown(tab).is_empty()
}

test "the report goes with its quartet, even if the next has the same pencil marks" {
  (address, away, back) = each(
    ("/?show=1&quartet=55", "Resume an unfinished quartet", "Resume an unfinished quartet"),
    ("/?show=2&quartet=1", show_tab("Double Trouble"), show_tab("One Bad Apple")),
  )

  tab = open_tab(address)
  pencil_in(tab, ["Lead 2 flat"])
  tab.visit("/?show=1&quartet=1")
  pencil_in(tab, ["Lead 2 flat"])
  expect checked(tab).size == 1
  for target in [away, back] {
    tab.click(target)
    expect shown(tab).is_empty() and pencilled(tab) == ["Lead ♭2"]
  }
}
