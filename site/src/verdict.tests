import test_tabs { BrowserTab, css, open_blank_tab, open_tab, wait }
import ./deal { deal }
import ./helpers { FakeSpeaker, blow, open_first, open_quartet, sing }
import ./speaker { Speaker }
import ./tuning { Tuning }

with test_tabs, Speaker = FakeSpeaker {}

test "the right marks make the chord ring, once the singers have slid into place" {
  tab = open_quartet(:double_trouble, 2, Tuning { lead: 3, tenor: -2 })
  expect tab.is_disabled("Sing it!")
  blow(tab, "D4")
  tab.click("Lead is 3 sharp")
  tab.click("Tenor is 2 flat")
  expect tab.texts(css(".correction")) == ["hold it", "hold it", "down 3", "up 2"]
  tab.click("Sing it!")
  wait(2s)
  expect tab.count(css("#verdict")) == 0 and tab.count(css(".truth")) == 0
  expect tab.is_disabled("Sing it!") and tab.is_disabled("Bass is 1 flat")
  wait(1s)
  expect tab.texts(css("#verdict, #verdict + p, #verdict ~ ul li")) == [
    "It rings!",
    "All four voices lock, and it took you 1 breath.",
    "Lead was 3 sharp, went down 3, and is in tune.",
    "Tenor was 2 flat, went up 2, and is in tune.",
  ]
  expect Speaker.play.calls[1].args.sound.tones.all(tone => tone.pitch % 233 == 0)
}

test "a show's bell doesn't give the verdict away while the singers are sliding" {
  tab = open_first()
  blow(tab, "D4")
  tab.click("Lead is 2 flat")
  tab.click("Sing it!")
  wait(2s)
  expect tab.count(css(".record")) == 0
  wait(1s)
  expect tab.texts(css(".record")) == ["1"]

  // The old record stays up until the new one is announced.
  tab.visit("/?show=1&quartet=55")
  tab.click("Bass is 2 flat")
  tab.click("Sing it!")
  wait(2s)
  expect tab.texts(css(".record")) == ["1"]
  wait(1s)
  expect tab.texts(css(".record")) == ["0"]
}

test "every mark asks its singer, and only him, for the opposite correction" {
  tab = open_tab("/")
  marks: List<Text> = ["♭5", "♭4", "♭3", "♭2", "♭1", "0", "♯1", "♯2", "♯3", "♯4", "♯5"]
  var expected = List<Text>.filled(4, "hold it")
  for row, singer in ["bass", "baritone", "lead", "tenor"] {
    expect tab.texts(css(".ruler.{singer} .choice")) == marks
    for place, mark in marks {
      tab.click(css(".ruler.{singer} .choice", text: mark))
      expected[row] = if place < 5 {
        "up {5 - place}"
      } else if place > 5 {
        "down {place - 5}"
      } else {
        "hold it"
      }

      expect tab.texts(css(".correction")) == expected
    }
  }
}

test "a wrong answer is sung as given, explained, and can then be heard in tune" {
  tab = open_quartet(:double_trouble, 2, Tuning { lead: 3, tenor: -2 })
  tab.click("Bass is 1 flat")
  tab.click("Lead is 3 flat")
  sing(tab)
  expect tab.texts(css("#verdict, #verdict + p, #verdict ~ ul li")) == [
    "Still sour",
    "3 singers are off pitch.",
    "Bass was in tune, went up 1, and is 1 sharp.",
    "Lead was 3 sharp, went up 3, and is 6 sharp.",
    "Tenor was 2 flat, and still is.",
  ]
  expect tab.texts(css(".truth")) == ["0", "0", "♯3", "♭2"] and not tab.is_visible("Next show")
  expect Speaker.play.calls[0].args.sound.tones.any(tone => tone.pitch == 5 * 233 + 6)
  tab.click("Hear it in tune")
  expect Speaker.play.calls[1].args.sound.tones.all(tone => tone.pitch % 233 == 0)
  expect tab.texts(css("#verdict")) == ["Still sour"]
}

test "a round can be won muted, or with a speaker that never answers" {
  is_muted = each(false, true)
  tab = open_first()
  if is_muted { tab.click("Mute") } else { Speaker.play.answer_next(:timed_out) }
  blow(tab, "D4")
  expect tab.name_of(css(".entry .strand")) == "2 pulses"
  tab.click("Lead is 2 flat")
  if not is_muted { Speaker.play.answer_next(:silent) }
  sing(tab)
  expect tab.texts(css("#verdict")) == ["It rings!"]
}

test "the next show starts afresh, even while the last chord is ringing" {
  tab = open_first()
  blow(tab, "G3", "1 sharp")
  tab.click("Lead is 2 flat")
  sing(tab)
  stops = Speaker.stop.calls.size
  tab.click("Next show")
  expect Speaker.stop.calls.size == stops + 1 and tab.count(css(".barber.resting")) == 4
  expect tab.texts(css(".breaths")) == ["7 breaths left"] and tab.count(css(".entry")) == 0
  expect tab.is_checked("Lead is in tune") and tab.is_enabled("Blow")
  expect tab.is_focused(css("#show-title"))
}

test "ringing the last of the five shows earns a bow" {
  tab = open_tab("/")
  tab.set_frame_rate(4)
  for show in Show.all {
    tab.visit("/?show={show.number()}&quartet=3")
    for singer in Singer.all {
      tab.click("{singer.label} is {words.error(deal(show, 3).steps(singer))}")
    }

    sing(tab)
    is_last = show == :last_chord
    expect tab.is_visible("You've made all five shows ring. Take a bow!") == is_last
    expect tab.is_visible("Next show") != is_last
  }
}

fn looking_back(tab: BrowserTab) -> List<Text> { tab.texts(css(".looking-back span")) }

test "a sour take names the breath that its marks contradict, from the verdict on" {
  tab = open_quartet(:last_chord, 7, Tuning { bass: -3, baritone: 1, lead: -2, tenor: 5 })
  for (note, bend) in [("D4", "true"), ("A4", "true"), ("A4", "1 sharp")] { blow(tab, note, bend) }
  for mark in ["Bass is 3 flat", "Baritone is 1 flat", "Lead is 2 flat", "Tenor is 5 sharp"] {
    tab.click(mark)
  }

  always(() => looking_back(tab).size == tab.count(css("#verdict")), () => sing(tab))
  expected: List<Text> = [
    "At A4 1 sharp your marks would have given 3, 4 and 10 pulses, but you heard 1, 4 and 10 pulses.",
  ]

  expect looking_back(tab) == expected
  tab.click("Hear it in tune")
  expect looking_back(tab) == expected
  tab.reload()
  expect looking_back(tab) == expected
  tab.click("New quartet")
  expect looking_back(tab).is_empty()
  tab.visit("/?show=5&quartet=7")
  expect looking_back(tab) == expected
}

test "sour marks that fit every breath are shown the setting that would have told" {
  tab = open_first()
  blow(tab, "D4")
  tab.click("Lead is 2 sharp")
  sing(tab)
  expect looking_back(tab) == [
    "Your marks fit every breath, but D4 1 flat would have told them from the truth:"
      + " 3 pulses for your marks, and 1 pulse for the real quartet.",
  ]
}

test "sour marks with the wrong number of singers off are told both numbers" {
  tab = open_first()
  blow(tab, "D4")
  tab.click("Bass is 1 sharp")
  tab.click("Lead is 2 flat")
  sing(tab)
  expect looking_back(tab) == ["Your marks have 2 singers off, and this show has 1."]
}

test "a sour take that was saved before there was any looking back is explained" {
  tab = open_blank_tab()
  moves = `{"seed":1,"blown":[{"note":6,"bend":1}],"corrections":{"lead":-2},"is_sung":true}`
  tab.store(:local, "evening", "\{\"rounds\":\{\"bad_apple\":{moves}\}\}")
  tab.visit("/")
  expect looking_back(tab)
    == ["At D4 1 sharp your marks would have given 1 pulse, but you heard 3 pulses."]
}
