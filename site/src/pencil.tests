import test_tabs { BrowserTab, css, open_blank_tab, open_tab, role }
import ./helpers { FakeSpeaker, blow, go_to, open_first, pencil_in, pencilled, sing }
import ./speaker { Speaker }
import ./words

with test_tabs, Speaker = FakeSpeaker {}

const resume = "Resume an unfinished quartet"

test "each of the 44 marks can be pencilled in and rubbed out, and none is chosen by that" {
  set_time_limit(120s)
  tab = open_tab("/")
  tab.click("Use the pencil")
  names = Singer.all.flat_map(
    singer => tuning.all_steps.map(error => "{singer.label} {words.error(error)}")
  )

  for done, name in names {
    tab.click("Pencil {name}")
    expect tab.is_checked("Pencil {name}") and tab.count(css(".pencilled")) == done + 1
  }

  expect pencilled(tab).size == 44 and tab.texts(css(".ruler .chosen")) == ["0", "0", "0", "0"]
  for done, name in names {
    tab.click("Pencil {name}")
    expect not tab.is_checked("Pencil {name}") and tab.count(css(".pencilled")) == 43 - done
  }
}

test "pencilling and choosing leave each other alone, even on one mark" {
  tab = open_first()
  tab.click("Lead is 2 flat")
  pencil_in(tab, ["Lead 2 flat", "Lead 2 sharp"])
  expect tab.is_checked("Lead is 2 flat")
  tab.click("Lead is 2 sharp")
  tab.click("Lead is 1 sharp")
  expect pencilled(tab) == ["Lead ♭2", "Lead ♯2"]
  pencil_in(tab, ["Lead 1 sharp", "Lead 1 sharp"])
  expect tab.is_checked("Lead is 1 sharp") and pencilled(tab) == ["Lead ♭2", "Lead ♯2"]
}

test "pencil marks aren't sung, and stay as they are after the take" {
  tab = open_first()
  pencil_in(tab, ["Lead 2 sharp", "Tenor 4 flat"])
  expect tab.is_disabled("Sing it!")
  tab.click("Lead is 2 flat")
  if each(false, true) { tab.click("Use the pencil") }
  sing(tab)
  for _ in 0..2 {
    expect tab.texts(css("#verdict, #verdict + p, .looking-back"))
      == ["It rings!", "All four voices lock, and it took you 0 breaths."]
    expect pencilled(tab) == ["Lead ♯2", "Tenor ♭4"]
    expect tab.is_disabled("Use the pencil") and tab.count(css(".ruler input:enabled")) == 0
    tab.reload()
  }
}

test "pencil marks stay with their own quartet, and a new one starts with the pencil down" {
  tab = open_first()
  pencil_in(tab, ["Lead in tune"])
  tab.visit("/?show=2&quartet=1")
  expect pencilled(tab).is_empty()
  go_to(tab, "One Bad Apple")
  tab.click("Bass is 1 flat")
  tab.click("Use the pencil")
  sing(tab)
  tab.click("New quartet")
  expect pencilled(tab).is_empty() and not tab.is_checked("Use the pencil")
  expect not tab.is_visible(resume)
  tab.visit("/?show=1&quartet=1")
  expect pencilled(tab) == ["Lead 0"]
}

test "two tabs share their pencil marks, which are enough to make a round unfinished" {
  (one, other) = (open_tab("/?show=4&quartet=7"), open_tab("/?show=4&quartet=7"))
  pencil_in(one, ["Bass 3 flat"])
  pencil_in(other, ["Tenor 5 sharp"])
  both: List<Text> = ["Bass ♭3", "Tenor ♯5"]
  expect pencilled(one) == both and pencilled(other) == both
  one.visit("/?show=4&quartet=8")
  expect pencilled(one).is_empty() and pencilled(other) == both
  one.click(resume)
  expect pencilled(one) == both

  // With its marks rubbed out, there's nothing to go back to.
  pencil_in(other, ["Bass 3 flat", "Tenor 5 sharp"])
  one.visit("/?show=4&quartet=8")
  expect not one.is_visible(resume)
}

test "a reload goes to the quartet that was last pencilled in" {
  (one, other) = (open_tab("/?show=4&quartet=7"), open_tab("/?show=2&quartet=8"))
  pencil_in(one, ["Bass 3 flat"])
  other.reload()
  expect pencilled(other) == ["Bass ♭3"]
}

test "an older version of the page can't drop the pencil marks by saving its evening" {
  tab = open_first()
  pencil_in(tab, ["Lead 2 sharp"])
  tab.store(:local, "evening", `{"rounds":{"bad_apple":{"seed":1,"blown":[{"note":6}]}}}`)
  tab.reload()
  expect pencilled(tab) == ["Lead ♯2"] and tab.count(css(".entry")) == 1
}

test "the player is told when pencil marks can't be saved, and can go on using them" {
  tab = open_first()
  tab.set_storage_full(true)
  pencil_in(tab, ["Lead 2 sharp", "Lead 2 flat"])
  expect tab.count(role(:alert)) == 1 and tab.has_text(role(:alert), "save")
  blow(tab, "D4")
  expect pencilled(tab) == ["Lead ♭2", "Lead ♯2"] and tab.count(role(:alert)) == 1
}

test "the keyboard goes along a ruler by the arrows, and to the next by Tab" {
  tab = open_first()
  tab.press_in("Use the pencil", "space")
  for key in ["tab", "tab", "left", "space", "left", "space", "tab", "end", "space", "right"] {
    tab.press(key)
  }

  expect tab.is_focused("Pencil Baritone 5 flat")
  expect pencilled(tab) == ["Bass ♭2", "Bass ♭1", "Baritone ♯5"]
  for key in ["shift+tab", "space"] { tab.press(key) }
  expect pencilled(tab) == ["Bass ♭1", "Baritone ♯5"]
  expect tab.texts(css(".ruler .chosen")) == ["0", "0", "0", "0"]
}

test "a finger can pencil a mark in and rub it out on a phone" {
  tab = open_blank_tab()
  tab.add_touch_screen()
  tab.resize(340, 600)
  tab.visit("/?show=1&quartet=1")
  tab.tap("Use the pencil")
  for mark in ["Lead 5 sharp", "Lead 4 sharp", "Lead 3 sharp", "Lead 4 sharp"] {
    tab.tap("Pencil {mark}")
  }

  expect pencilled(tab) == ["Lead ♯3", "Lead ♯5"]
  expect not tab.overflows_horizontally(css("html, .paper"))
}

fn descriptions(tab: BrowserTab, names: [Text]) -> List<Text> {
  names.map(name => tab.attribute(name, "aria-description") else "")
}

test "a screen reader can tell pencilled from chosen, crossed off and true" {
  tab = open_first()
  blow(tab, "D4")
  tab.click("Cross off what's ruled out")
  tab.click("Lead is 2 sharp")
  pencil_in(tab, ["Lead 2 flat", "Lead 1 flat"])
  errors: List<Text> = ["2 flat", "1 flat", "in tune", "2 sharp"]
  radios = errors.map(error => "Lead is {error}")
  expect descriptions(tab, radios) == ["Pencilled", "Pencilled. Ruled out", "Ruled out", ""]
  expect radios.map(name => tab.is_checked(name)) == [false, false, false, true]

  tab.click("Use the pencil")
  boxes = errors.map(error => "Pencil Lead {error}")
  expect descriptions(tab, boxes) == ["", "Ruled out", "Ruled out", "Chosen"]
  expect boxes.map(name => tab.is_checked(name)) == [true, true, false, false]

  sing(tab)
  expect descriptions(tab, radios)
    == ["Pencilled. Where he really was", "Pencilled. Ruled out", "Ruled out", ""]
}
