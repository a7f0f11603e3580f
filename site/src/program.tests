import test_tabs { css, open_blank_tab, open_tab, role, wait }
import ./helpers { FakeSpeaker, blow, go_to, hear_chord, open_first, open_quartet, show_tab, sing }
import ./speaker { Speaker }
import ./synth { Sound }
import ./tuning { Tuning }

with test_tabs, Speaker = FakeSpeaker {}

test "a round is still there after a reload, or a look at another show" {
  tab = open_quartet(:double_trouble, 2, Tuning { lead: 3, tenor: -2 })
  blow(tab, "D4", "1 flat")
  tab.click("Lead is 3 sharp")
  tab.reload()
  go_to(tab, "The Last Chord")
  expect tab.texts(css(".breaths")) == ["5 breaths left"] and tab.is_checked("Lead is in tune")
  tab.reload()
  expect tab.texts(css("#show-title")) == ["The Last Chord"]
  go_to(tab, "Double Trouble")
  expect tab.name_of(css(".entry .strand")) == "4 pulses" and tab.is_checked("Lead is 3 sharp")
  tab.visit("/?show=2&quartet=2")
  expect tab.texts(css(".breaths")) == ["6 breaths left"]
}

test "a friend's link doesn't wipe out the round that's under way" {
  tab = open_first()
  blow(tab, "D4")
  tab.click("Lead is 2 flat")
  tab.visit("/?show=1&quartet=55")
  expect tab.texts(css(".breaths")) == ["6 breaths left"] and tab.is_checked("Lead is in tune")
  tab.visit("/?show=1&quartet=1")
  expect tab.texts(css(".breaths")) == ["5 breaths left"] and tab.is_checked("Lead is 2 flat")
}

test "a link to a quartet that's been sung gives no second take, even after a new quartet" {
  tab = open_first()
  tab.click("Lead is 2 sharp")
  sing(tab)
  tab.click("New quartet")
  tab.visit("/?show=1&quartet=1")
  expect tab.texts(css("#verdict")) == ["Still sour"] and tab.is_disabled("Lead is 2 flat")
}

test "each round that a link has interrupted can be resumed, until it's sung" {
  resume = "Resume an unfinished quartet"
  tab = open_first()
  blow(tab, "D4")
  expect not tab.is_visible(resume)
  for (seed, mark) in [(55, "Bass is 1 flat"), (60, "Tenor is 4 sharp")] {
    tab.visit("/?show=1&quartet={seed}")
    tab.click(mark)
  }

  // Nothing is done with this one, so it's never offered.
  tab.visit("/?show=1&quartet=61")
  go_to(tab, "Double Trouble")
  expect not tab.is_visible(resume)
  go_to(tab, "One Bad Apple")
  for mark in ["Lead is in tune", "Bass is 1 flat", "Tenor is 4 sharp", "Lead is in tune"] {
    tab.click(resume)
    expect tab.is_checked(mark) and tab.is_focused(css("#show-title"))
    expect tab.count(css(".entry")) == if mark == "Lead is in tune" { 1 } else { 0 }
  }

  tab.click("Lead is 2 flat")
  for _ in 0..2 {
    sing(tab)
    tab.click(resume)
  }

  expect tab.is_checked("Tenor is 4 sharp") and not tab.is_visible(resume)
}

test "an evening that was saved with only its latest quartets is still read" {
  tab = open_blank_tab()
  moves = `{"seed":2,"blown":[{"note":5,"bend":-1}],"corrections":{"lead":-3},"is_sung":false}`
  rest = `"current":"double_trouble","fewest_breaths":{"bad_apple":3}`
  tab.store(:local, "evening", "\{\"rounds\":\{\"double_trouble\":{moves}\},{rest}\}")
  tab.visit("/")
  expect tab.name_of(css(".entry .strand")) == "4 pulses" and tab.is_checked("Lead is 3 sharp")
  expect tab.texts(css(".record")) == ["3"]
}

test "a quartet that the page has dealt keeps its errors, and New quartet deals another" {
  tab = open_tab("/")
  tab.set_frame_rate(4)
  go_to(tab, "The Last Chord")
  var chords = List<Sound>()
  for _ in 0..3 {
    chord = hear_chord(tab)
    expect not chords.has(chord)
    tab.click("Bass is 1 flat")
    tab.reload()
    expect hear_chord(tab) == chord
    go_to(tab, "One Bad Apple")
    go_to(tab, "The Last Chord")
    expect hear_chord(tab) == chord
    chords.push(chord)
    sing(tab)
    tab.click("New quartet")
  }
}

type Dealing = first_visit | link_to_show | other_show | new_quartet | next_show

test "however a quartet was dealt, its errors are fixed before the player has made a move" {
  set_time_limit(120s)
  dealing = each(Dealing.all)
  tab = open_tab(match dealing {
    :link_to_show => "/?show=4"
    :new_quartet | :next_show => "/?show=1&quartet=1"
    else => "/"
  })

  tab.set_frame_rate(4)
  if dealing == :other_show { go_to(tab, "Hide and Seek") }
  if dealing is :new_quartet | :next_show {
    tab.click("Lead is 2 flat")
    sing(tab)
    tab.click(if dealing == :new_quartet { "New quartet" } else { "Next show" })
  }

  (title, chord) = (tab.texts(css("#show-title"))[0], hear_chord(tab))
  expect hear_chord(open_tab("/")) == chord
  go_to(tab, "The Last Chord")
  go_to(tab, title)
  expect hear_chord(tab) == chord
  tab.reload()
  expect hear_chord(tab) == chord
}

test "the first chord that a visitor hears is the same after a reload" {
  tab = open_tab("/")
  chord = hear_chord(tab)
  tab.reload()
  expect hear_chord(tab) == chord
}

test "leaving in the middle of a breath stops it" {
  tab = open_tab("/")
  tab.click("Blow")
  wait(1s)
  go_to(tab, "Hide and Seek")
  expect tab.count(css(".barber.resting")) == 4 and tab.count(css(".entry, .blend")) == 0
  go_to(tab, "One Bad Apple")
  expect tab.count(css(".entry")) == 1 and tab.is_enabled("Hint")
}

test "a show that has rung keeps its record through a new quartet" {
  tab = open_first()
  blow(tab, "D4")
  blow(tab, "D4", "1 flat")
  tab.click("Lead is 2 flat")
  expect tab.count(css(".record")) == 0
  sing(tab)
  tab.reload()
  expect tab.texts(css("#verdict")) == ["It rings!"] and tab.count(css(".beaming")) == 4
  tab.click("New quartet")
  expect tab.name_of(css(".record")) == "Rung in 2 breaths"
  expect tab.texts(css(".breaths")) == ["6 breaths left"]
}

test "the keyboard can find out what the number beside a show's bell means" {
  tab = open_first()
  blow(tab, "D4")
  tab.click("Lead is 2 flat")
  sing(tab)
  tab.press_in("New quartet", "enter")
  expect tab.is_visible("Your best: 1 breath")
  tab.press_in(show_tab("One Bad Apple"), "right")
  expect tab.count(css(".best")) == 0
}

test "no screen keeps any words for a mouse to hover over" {
  tab = open_first()
  tab.set_frame_rate(4)
  always(
    () => tab.count(css("body [title], svg title")) == 0,
    () => {
      blow(tab, "D4")
      for name in ["Count for me", "Cross off what's ruled out", "Hint", "Lead is 2 flat"] {
        tab.click(name)
      }

      sing(tab)
      for name in ["Challenge a friend", "New quartet", "How to play"] { tab.click(name) }
    },
  )
}

test "Next show deals a new quartet if that show's last round is over" {
  tab = open_quartet(:double_trouble, 2, Tuning { lead: 3, tenor: -2 })
  tab.click("Bass is 1 flat")
  sing(tab)
  tab.visit("/?show=1&quartet=1")
  tab.click("Lead is 2 flat")
  sing(tab)
  tab.click("Next show")
  expect tab.texts(css("#show-title")) == ["Double Trouble"] and tab.is_checked("Bass is in tune")
}

test "two tabs that play different shows keep each other's rounds" {
  (one, other) = (open_tab("/?show=1"), open_tab("/?show=5"))
  one.click("Blow")
  other.click("Blow")
  expect one.texts(css("#show-title")) == ["One Bad Apple"]
  go_to(one, "The Last Chord")
  go_to(other, "One Bad Apple")
  expect one.texts(css(".breaths")) == ["4 breaths left"]
  expect other.texts(css(".breaths")) == ["5 breaths left"]
}

test "a garbled link, garbled storage or full storage doesn't stop the game" {
  tab = open_blank_tab()
  tab.store(:local, "evening", "\{not json")
  tab.set_storage_full(each(false, true))
  tab.visit("/?show=9&quartet={each("soon", "-99999999999999999")}")
  tab.click("Blow")
  expect tab.texts(css(".breaths")) == ["5 breaths left"]
}

test "the player is told when their round can't be saved, and can still finish it" {
  tab = open_first()
  expect tab.count(role(:alert)) == 0
  tab.set_storage_full(true)
  blow(tab, "D4")
  tab.click("Lead is 2 flat")
  blow(tab, "G3")
  expect tab.count(role(:alert)) == 1 and tab.has_text(role(:alert), "save")
  go_to(tab, "Hide and Seek")
  go_to(tab, "One Bad Apple")
  sing(tab)
  expect tab.texts(css("#verdict + p")) == ["All four voices lock, and it took you 2 breaths."]
}
