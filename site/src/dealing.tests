import test_tabs { css, open_tab }
import ./helpers { FakeSpeaker, go_to, hear_chord, open_quartet, sing }
import ./speaker { Speaker }
import ./synth { Sound }
import ./tuning { Tuning }

with test_tabs, Speaker = FakeSpeaker {}

test "a quartet that the page has dealt keeps its errors, and New quartet deals another" {
  tab = open_tab("/")
  tab.set_frame_rate(4)
  go_to(tab, "The Last Chord")
  var chords = List<Sound>()
  for _ in 0..3 {
    chord = hear_chord(tab)
    expect not chords.has(chord)
    tab.click("Bass is 1 flat")
    tab.reload()
    expect hear_chord(tab) == chord
    go_to(tab, "One Bad Apple")
    go_to(tab, "The Last Chord")
    expect hear_chord(tab) == chord
    chords.push(chord)
    sing(tab)
    tab.click("New quartet")
  }
}

type Dealing = first_visit | link_to_show | other_show | new_quartet | next_show

test "however a quartet was dealt, its errors are fixed before the player has made a move" {
  set_time_limit(120s)
  dealing = each(Dealing.all)
  tab = open_tab(match dealing {
    :link_to_show => "/?show=4"
    :new_quartet | :next_show => "/?show=1&quartet=1"
    else => "/"
  })

  tab.set_frame_rate(4)
  if dealing == :other_show { go_to(tab, "Hide and Seek") }
  if dealing is :new_quartet | :next_show {
    tab.click("Lead is 2 flat")
    sing(tab)
    tab.click(if dealing == :new_quartet { "New quartet" } else { "Next show" })
  }

  (title, chord) = (tab.texts(css("#show-title"))[0], hear_chord(tab))
  expect hear_chord(open_tab("/")) == chord
  go_to(tab, "The Last Chord")
  go_to(tab, title)
  expect hear_chord(tab) == chord
  tab.reload()
  expect hear_chord(tab) == chord
}

test "the first chord that a visitor hears is the same after a reload" {
  tab = open_tab("/")
  chord = hear_chord(tab)
  tab.reload()
  expect hear_chord(tab) == chord
}

test "Next show deals a new quartet if that show's last round is over" {
  tab = open_quartet(:double_trouble, 2, Tuning { lead: 3, tenor: -2 })
  tab.click("Bass is 1 flat")
  sing(tab)
  tab.visit("/?show=1&quartet=1")
  tab.click("Lead is 2 flat")
  sing(tab)
  tab.click("Next show")
  expect tab.texts(css("#show-title")) == ["Double Trouble"] and tab.is_checked("Bass is in tune")
}
