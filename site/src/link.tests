import test_tabs { css, open_blank_tab, open_tab, wait }
import ./deal { deal }
import ./helpers { FakeSpeaker, blow, go_to, hear_chord, open_first, open_quartet }
import ./shows { Show }
import ./sounds
import ./speaker { Speaker }
import ./synth { Sound }
import ./tuning { Tuning }

with test_tabs, Speaker = FakeSpeaker {}

const notice = "That link is damaged, so this may not be the quartet that you were sent."

test "a damaged link opens the round that was played last, and says so until a reload" {
  tab = open_first()
  blow(tab, "D4")
  tab.visit(
    each(
      "/?show=3&quartet=7.",
      "/?show=3&quartet=",
      "/?show=9&quartet=7",
      "/?show=3&quartet=99999999999999999999",
    )
  )

  expect tab.texts(css("#show-title, .breaths")) == ["One Bad Apple", "5 breaths left"]
  expect tab.is_visible(notice)
  wait(1m)
  expect tab.is_visible(notice)
  tab.reload()
  expect not tab.is_visible(notice)
  expect tab.texts(css("#show-title, .breaths")) == ["One Bad Apple", "5 breaths left"]
}

test "the notice stays through play, until it's dismissed" {
  tab = open_tab("/?show=")
  tab.click("Blow")
  go_to(tab, "Hide and Seek")
  expect tab.is_visible(notice)
  tab.click("Dismiss")
  wait(1s)
  expect not tab.is_visible(notice)
}

test "a link may have extra parameters, only a show or only a quartet" {
  tab = open_tab("/?show=3&quartet=7&from=chat")
  blow(tab, "F3")
  expect tab.texts(css("#show-title")) == ["Hide and Seek"] and not tab.is_visible(notice)
  expect tab.name_of(css(".entry .strand")) == "3 pulses"
  tab.visit("/?show=2")
  expect tab.texts(css("#show-title")) == ["Double Trouble"] and not tab.is_visible(notice)
  tab.visit("/?show=3&quartet=8")
  tab.visit("/?quartet=7")
  expect tab.texts(css(".entry strong")) == ["F3, true"] and not tab.is_visible(notice)
}

fn chord_of(show: Show, seed: Int) -> Sound { sounds.chord(show, :usual, deal(show, seed)) }

test "whatever gets into a link's numbers, the page says so, and takes nothing from the link" {
  set_time_limit(120s)
  stray = each(".", ")", "x", "e1", "%20", "%", "%FF", "%00", "%E2%80%8B", "?", "=", ";", "/")
  tab = open_quartet(:double_trouble, 2, Tuning { lead: 3, tenor: -2 })
  for query in [
    "show={stray}3&quartet=17",
    "show=3{stray}&quartet=17",
    "show=3&quartet={stray}17",
    "show=3&quartet=1{stray}7",
    "quartet=17{stray}",
  ] {
    tab.visit("/?{query}")
    expect tab.is_visible(notice) and hear_chord(tab) == chord_of(:double_trouble, 2)
  }
}

test "a link's numbers are taken right up to their limits, and no further" {
  tab = open_quartet(:double_trouble, 2, Tuning { lead: 3, tenor: -2 })
  for query in [
    "show=0",
    "show=6",
    "show=-1",
    "show",
    "quartet",
    "quartet=-",
    "quartet=9223372036854775808",
    "quartet=-9223372036854775809",
  ] {
    tab.visit("/?{query}")
    expect tab.is_visible(notice) and hear_chord(tab) == chord_of(:double_trouble, 2)
  }

  for index, seed in [0, -7, 1_000_000, Int.max_value(), Int.min_value()] {
    tab.visit("/?show={index + 1}&quartet={seed}")
    expect not tab.is_visible(notice) and hear_chord(tab) == chord_of(Show.all[index], seed)
  }
}

test "on a phone, the notice doesn't cover Sing it!" {
  tab = open_blank_tab()
  tab.resize(each(320, 375), 667)
  tab.visit("/?show=9")
  tab.scroll_by(css("#stage"), 0.0, 5000.0)
  wait(1s)
  expect not tab.bounding_box("Sing it!").overlaps(tab.bounding_box(css(".toast")))
}
