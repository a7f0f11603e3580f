import test_tabs { BrowserTab, css, open_tab, wait }
import ./helpers { FakeSpeaker, blow, open_first, open_quartet, set_pipe }
import ./shows { Show }
import ./speaker { Speaker }
import ./tuning { Tuning }

with test_tabs, Speaker = FakeSpeaker {}

fn tip_shown(tab: BrowserTab) -> Text { tab.texts(css(".tip")).join("") }

fn still_open(tab: BrowserTab, singer: Str) -> List<Text> {
  tab.texts(css(".ruler.{singer} .choice:not(.ruled-out) span"))
}

test "each briefing says how many singers its deal has off" {
  counts = ["One singer is off", "Two singers are off", "Three singers are off", "All four are off"]
  for show in Show.all {
    tab = open_tab("/?show={show.number()}")
    expect tab.has_text(css("header + p"), counts[show.off_count - 1])
  }
}

test "the first show talks the player through finding the culprit" {
  tab = open_first()
  expect tip_shown(tab).starts_with("Pick a singer's note and blow.")
  blow(tab, "G3", "1 sharp")
  expect tip_shown(tab).starts_with("A bent pipe throbs even against a singer who's in tune.")
  blow(tab, "G3")
  expect tip_shown(tab) == "The Bass is in tune. Try the Baritone, the Lead or the Tenor."
  blow(tab, "D4")
  expect tip_shown(tab).starts_with("It's the Lead! But sharp and flat throb alike.")
  expect tip_shown(tab).ends_with("fewer pulses means that you've moved toward him.")
  blow(tab, "D4", "1 flat")
  expect tip_shown(tab) == advice.settled
}

test "a mark is crossed off only when asked for, and once its breath has been heard" {
  tab = open_quartet(:double_trouble, 2, Tuning { lead: 3, tenor: -2 })
  blow(tab, "D4")
  expect still_open(tab, "lead").size == 11
  tab.click("Cross off what's ruled out")
  expect still_open(tab, "lead") == ["♭3", "♯3"]
  set_pipe(tab, "D4", "1 sharp")
  tab.click("Blow")
  wait(3s)
  expect still_open(tab, "lead") == ["♭3", "♯3"] and tab.is_disabled("Hint")
  wait(2s)
  expect still_open(tab, "lead") == ["♯3"]
  tab.click("Hear again")
  expect still_open(tab, "lead") == ["♯3"]

  // Only two are off, so finding the second clears the others.
  blow(tab, "A♭4")
  expect still_open(tab, "tenor") == ["♭2", "♯2"] and still_open(tab, "bass") == ["0"]
}

test "a double click on Blow doesn't give the breath's answer before it's heard" {
  tab = open_first()
  tab.double_click("Blow")
  wait(3s)
  expect tip_shown(tab).starts_with("Pick a singer's note and blow.")
  wait(2s)
  expect tip_shown(tab).starts_with("The Bass is in tune.")
}

test "no help draws on a breath until it has ended, however often it's begun again" {
  tab = open_first()
  tab.click("Cross off what's ruled out")
  tab.click("Blow")
  for _ in 0..each(0..3) {
    wait(3s)
    tab.click(each("Hear again", "Replay G3, true"))
  }

  wait(3900ms)
  expect still_open(tab, "bass").size == 11 and tab.is_disabled("Hint")
  expect tip_shown(tab).starts_with("Pick a singer's note and blow.")
  wait(200ms)
  expect still_open(tab, "bass") == ["0"] and tab.is_enabled("Hint")
}

test "following the hints settles the last show" {
  tab = open_quartet(:last_chord, 7, Tuning { bass: -3, baritone: 1, lead: -2, tenor: 5 })
  tab.click("Cross off what's ruled out")
  tab.click("Hint")
  while tip_shown(tab) != advice.settled {
    expect tip_shown(tab).starts_with("Try the pipe at")
    tab.click("Blow")
    wait(5s)
    expect tip_shown(tab).starts_with("A bend helps to sort the voices.")
    tab.click("Hint")
  }

  expect tab.texts(css(".ruler .choice:not(.ruled-out) span")) == ["♭3", "♯1", "♭2", "♯5"]
}

test "a player who has wasted their breaths is told to guess" {
  tab = open_first()
  for note in ["G3", "B3"] {
    for bend in ["1 flat", "true", "1 sharp"] { blow(tab, note, bend) }
  }

  expect tip_shown(tab) == advice.out_of_breath
  tab.click("Hint")
  expect tip_shown(tab) == advice.out_of_breath
}

test "in a later show, a player who's out of breath is told to guess only if they ask" {
  tab = open_quartet(:double_trouble, 2, Tuning { lead: 3, tenor: -2 })
  tab.click("Cross off what's ruled out")
  for note in ["D4", "F4"] {
    for bend in ["1 flat", "true", "1 sharp"] { blow(tab, note, bend) }
  }

  blow(tab, "A♭4")
  expect tab.texts(css(".breaths")) == ["0 breaths left"]
    and still_open(tab, "tenor") == ["♭2", "♯2"]
  expect tip_shown(tab).starts_with("Catch the low voices")
  tab.click("Hint")
  expect tip_shown(tab) == "You're out of breath, so mark your best guess and sing."
  expect tab.texts(css(".note.chosen strong")) == ["A♭4"]
  expect tab.has_text(css(".mouthpiece .chosen"), "true")
}
