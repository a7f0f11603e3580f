import json
import random
import test_tabs { BrowserTab, css, open_tab, wait }
import ./helpers {
  FakeSpeaker, blow, go_to, number, open_first, pencil_in, pencilled, set_pipe, sing,
}
import ./pencil { Candidate, PencilMarks }
import ./saved { Evening, Moves }
import ./shows { Show }
import ./speaker { Speaker }
import ./tuning { Tuning }
import ./words
import ./pulses

with test_tabs, Speaker = FakeSpeaker {}

fn open_twice() -> (BrowserTab, BrowserTab) { (open_first(), open_tab("/")) }

fn look_away(tab: BrowserTab) {
  go_to(tab, "Hide and Seek")
  go_to(tab, "One Bad Apple")
}

test "a second tab doesn't give a second take" {
  (one, other) = open_twice()
  one.click("Lead is 2 sharp")
  sing(one)
  expect other.is_disabled("Lead is 2 flat") and other.is_disabled("Sing it!")
  expect other.texts(css("#verdict")) == ["Still sour"] and other.count(css(".sheepish.lead")) == 1
}

test "a second tab doesn't give back any breaths" {
  (one, other) = open_twice()
  blow(one, "D4")
  blow(one, "D4", "1 flat")
  other.click("Lead is 2 flat")
  sing(other)
  expect other.name_of(css(".record")) == "Rung in 2 breaths"
}

test "a breath in one tab doesn't wipe out the marks that were made in another" {
  (one, other) = open_twice()
  one.click("Lead is 2 flat")
  other.click("Blow")
  one.reload()
  expect one.is_checked("Lead is 2 flat")
}

test "another tab's quartet leaves this one's round alone" {
  (one, other) = open_twice()
  other.visit("/?show=1&quartet=55")
  blow(other, "G3")
  other.click("Bass is 2 flat")
  sing(other)
  expect one.texts(css(".breaths")) == ["6 breaths left"] and one.is_enabled("Lead is 2 flat")
}

test "two tabs that play different shows keep each other's rounds" {
  (one, other) = (open_tab("/?show=1"), open_tab("/?show=5"))
  one.click("Blow")
  other.click("Blow")
  expect one.texts(css("#show-title")) == ["One Bad Apple"]
  go_to(one, "The Last Chord")
  go_to(other, "One Bad Apple")
  expect one.texts(css(".breaths")) == ["4 breaths left"]
  expect other.texts(css(".breaths")) == ["5 breaths left"]
}

test "a breath isn't crossed off early because another tab has blown since" {
  (one, other) = open_twice()
  one.click("Cross off what's ruled out")
  one.click("Blow")
  set_pipe(other, "B3", "true")
  other.click("Blow")
  expect one.count(css(".bass .ruled-out")) == 0 and one.count(css(".baritone .ruled-out")) == 10
}

test "another tab's take goes up on the sign at once, while the barbers finish this tab's breath" {
  (one, other) = open_twice()
  set_pipe(one, "D4", "true")
  one.click("Blow")
  other.click("Lead is 2 flat")
  other.click("Sing it!")
  wait(1s)
  expect one.texts(css(".caption")) == ["Locked and ringing"] and one.count(css(".confetti")) == 0
  expect one.count(css(".humming")) == 4 and number(one, ".lead .mouth", "ry") > 12.0
  wait(3100ms)
  expect one.count(css(".beaming")) == 4 and one.count(css(".confetti")) > 0
}

test "a round that's left in another tab is offered after the next move" {
  tab = open_first()
  other = open_tab("/?show=1&quartet=55")
  other.click("Blow")
  other.close()
  expect not tab.is_visible("Resume an unfinished quartet")
  tab.click("Lead is 2 flat")
  expect tab.is_visible("Resume an unfinished quartet")
}

// Saves a round as another tab would, while this one is asleep.
fn save_unheard(tab: BrowserTab, moves: Moves, show: Show = :bad_apple) {
  var evening = json.decode<Evening>(tab.stored(:local, "evening") else panic("nothing is saved"))
  evening.record(moves.seed, moves.replay(show))
  tab.store(:local, "evening", json.encode(evening), is_heard: false)
}

test "a tab that slept through the take can't undo it, whatever it does first" {
  tab = open_first()
  tab.click("Lead is 2 flat")
  save_unheard(tab, Moves { seed: 1, corrections: Tuning { lead: -2 }, is_sung: true })
  tab.click(each("Sing it!", "Blow", "Bass is 1 flat"))
  tab.reload()
  expect tab.texts(css("#verdict")) == ["Still sour"] and tab.count(css(".entry, .record")) == 0
}

test "a tab that slept through another show's round can't undo it by turning to that show" {
  tab = open_first()
  go_to(tab, "Hide and Seek")
  moves = Moves {
    seed: 1,
    blown: [pulses.Pipe { note: 6 }],
    corrections: Tuning { lead: -2 },
    is_sung: each(false, true),
  }

  save_unheard(tab, moves)
  go_to(tab, "One Bad Apple")
  tab.reload()
  expect tab.count(css(".entry")) == 1 and tab.is_checked("Lead is 2 sharp")
  expect tab.is_disabled("Lead is 2 flat") == moves.is_sung
}

test "a tab that slept through another round's marks finds them when it takes that round up" {
  (button, show) =
    each(("Next show", Show.double_trouble), ("Resume an unfinished quartet", Show.bad_apple))

  tab = open_tab("/?show={show.number()}&quartet=2")
  tab.click("Bass is 1 flat")
  tab.visit("/?show=1&quartet=1")
  tab.click("Lead is 2 flat")
  sing(tab)
  save_unheard(tab, Moves { seed: 2, corrections: Tuning { tenor: 4 } }, show: show)
  save_unheard(tab, Moves { seed: 1 })
  tab.click(button)
  tab.reload()
  expect tab.is_checked("Tenor is 4 flat") and tab.is_checked("Bass is in tune")
}

test "a tab that slept through other marks sings the ones that it shows" {
  tab = open_first()
  tab.click("Lead is 2 flat")
  save_unheard(tab, Moves { seed: 1, corrections: Tuning { bass: 3 } })
  sing(tab)
  tab.reload()
  expect tab.texts(css("#verdict")) == ["It rings!"]
}

// Changes a pencil mark of the first show's quartet 1 as another tab would, while this one is
// asleep.
fn pencil_unheard(tab: BrowserTab, mark: Candidate, is_pencilled: Bool) {
  var marks = json.decode<PencilMarks>(tab.stored(:local, "pencil marks") else "\{\}")
  marks.set(1, Moves { seed: 1 }.replay(:bad_apple), mark, is_pencilled)
  tab.store(:local, "pencil marks", json.encode(marks), is_heard: false)
}

test "a tab that slept doesn't undo another's pencilling or rubbing out, whatever it does first" {
  tab = open_first()
  tab.click("Lead is 2 flat")
  pencil_in(tab, ["Bass 1 flat", "Lead 2 sharp"])
  pencil_unheard(tab, Candidate { singer: :bass, error: -1 }, false)
  pencil_unheard(tab, Candidate { singer: :tenor, error: 5 }, true)
  match each("pencil", "look away", "Sing it!", "Blow", "Bass is 1 flat") {
    // The other tab has already made both of these changes, and neither is toggled back.
    "pencil" => pencil_in(tab, [each("Tenor 5 sharp", "Bass 1 flat")])
    "look away" => look_away(tab)
    button => tab.click(button)
  }

  expect pencilled(tab) == ["Lead ♯2", "Tenor ♯5"]
  tab.reload()
  expect pencilled(tab) == ["Lead ♯2", "Tenor ♯5"]
}

test "a tab that slept through the take can't change the pencil marks" {
  tab = open_first()
  pencil_in(tab, ["Lead 2 sharp"])
  tab.click("Use the pencil")
  save_unheard(tab, Moves { seed: 1, corrections: Tuning { lead: -2 }, is_sung: true })
  tab.click(each("Pencil Lead 2 sharp", "Pencil Bass 1 flat"))
  expect pencilled(tab) == ["Lead ♯2"] and tab.texts(css("#verdict")) == ["Still sour"]
  tab.reload()
  expect pencilled(tab) == ["Lead ♯2"]
}

test "a tab that slept checks the working as it now stands" {
  tab = open_first()
  pencil_in(tab, ["Lead 2 sharp"])
  save_unheard(tab, Moves { seed: 1, blown: [pulses.Pipe { note: 6 }] })
  pencil_unheard(tab, Candidate { singer: :lead, error: -2 }, true)
  tab.click("Check my working")
  expect tab.texts(css("#report li")) == ["Your working for the Lead is right."]
}

// A note is a place among the first show's G3, B3, D4 and F4. Only the Lead's D4 is off.
type Step =
  | breathe(note: Int, bend: Int)
  | mark_lead(side: Int)
  | pencil_lead(error: Int)
  | take_the_take
  | reload
  | look_away

fn any_step(edit rng: random.Rng) -> Step {
  match rng.below(7) {
    0 => :reload
    1 => :look_away
    2 => :mark_lead(rng.between(-1, 1))
    else => :breathe(rng.below(4), rng.between(-1, 1))
  }
}

// A page is slow to load, so this plays a few long rounds in place of many generated ones.
test "through a jumble of moves and reloads, two tabs play one round" {
  set_time_limit(120s)
  seed = each(0..6)
  var rng = random.new(seed)
  var steps = List.filled_by(5 + 3 * seed, _ => any_step(edit rng))
  for _ in 0..4 {
    steps.insert(rng.below(steps.size), :pencil_lead(rng.between(1, 3)))
  }

  steps.extend([
    :mark_lead(if seed % 2 == 0 { -1 } else { 1 }),
    :take_the_take,
    :reload,
    :look_away,
  ])

  (one, other) = open_twice()
  tabs = [one, other]
  for tab in tabs { tab.set_frame_rate(2) }

  // The mark is the error that the player last gave the Lead, in either tab. Nothing else moves it.
  var blown = List<(Int, Int)>(), mark = 0, is_sung = false, candidates = Set<Int>()
  for step in steps {
    tab = tabs[rng.below(2)]
    match step {
      :breathe(note, bend) => {
        set_pipe(tab, ["G3", "B3", "D4", "F4"][note], ["1 flat", "true", "1 sharp"][bend + 1])
        is_new = not blown.has((note, bend))
        expect tab.is_disabled(css("#blow")) == (is_new and blown.size == 6)
        if is_new and blown.size == 6 { continue }
        tab.click(css("#blow"))
        if is_new { blown.push((note, bend)) }
      }
      :mark_lead(side) => {
        mark = 2 * side
        tab.click("Lead is {words.error(mark)}")
      }
      :pencil_lead(error) => {
        pencil_in(tab, ["Lead {error} sharp"])
        if candidates.has(error) {
          _ = candidates.swap_remove(error)
        } else {
          candidates.add(error)
        }
      }
      :take_the_take => {
        sing(tab)
        is_sung = true
      }
      :reload => tab.reload()
      :look_away => look_away(tab)
    }

    counts = blown.reversed().map(((note, bend)) => ((if note == 2 { -2 } else { 0 }) - bend).abs())
    for seen in tabs {
      expect seen.count(css(".entry")) == blown.size
      for row, count in counts {
        expect seen.name_of(css(".entry:nth-child({row + 1}) .strand"))
          == if count == 0 { "A steady tone" } else { count.with_noun("pulse", "pulses") }
      }

      expect seen.is_checked("Lead is {words.error(mark)}")
      expect pencilled(seen)
        == [1, 2, 3].filter(error => candidates.has(error)).map(error => "Lead ♯{error}")
      expect seen.is_disabled("Lead is 5 flat") == is_sung
      rings = is_sung and mark == -2
      expect seen.texts(css("#verdict")).join("")
        == if rings { "It rings!" } else if is_sung { "Still sour" } else { "" }
      expect seen.texts(css(".record")).join("") == if rings { "{blown.size}" } else { "" }
    }
  }
}
