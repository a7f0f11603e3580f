import random
import test_tabs { BrowserTab, css, open_blank_tab, open_tab, wait }
import ./helpers { FakeSpeaker, blow, go_to, pencil_in, pencilled, sing }
import ./speaker { Speaker }

with test_tabs, Speaker = FakeSpeaker {}

fn stored_texts(tab: BrowserTab) -> Map<Text, Text?> {
  Map.of(tab.stored_keys(:local), key => (key, tab.stored(:local, key)))
}

// A crash puts a site's texts back as they were when the browser last wrote them to disk. This
// gives a tab of the restarted browser, with no page in it yet.
fn crash(tab: BrowserTab, on_disk: Map<Text, Text?>) -> BrowserTab {
  wait(5s)
  tab.close()
  restarted = open_blank_tab()
  for key in restarted.stored_keys(:local) { restarted.store(:local, key, none) }
  for key, text in on_disk { restarted.store(:local, key, text) }
  restarted
}

const links: List<Text> = ["/?show=1&quartet=1", "/?show=1&quartet=55", "/?show=2&quartet=2"]

fn make_any_move(tab: BrowserTab, edit rng: random.Rng) {
  if tab.count(css("#verdict")) == 1 {
    tab.click("New quartet")
    return
  }

  match rng.below(7) {
    0 => tab.visit(links[rng.below(links.size)])
    1 => tab.click(css("[role=tab]:nth-child({rng.between(1, 2)})"))
    2 => tab.click("Lead is {rng.between(1, 2)} flat")
    3 | 4 => pencil_in(tab, ["Lead {rng.between(1, 2)} sharp"])
    5 => {
      tab.click(css("label:has([name=note]):nth-child({rng.between(1, 4)})"))
      tab.click(css("#blow"))
    }
    else => {
      tab.click("Lead is 2 flat")
      sing(tab)
    }
  }
}

// All that the page shows of what's been played.
fn round_shown(tab: BrowserTab) -> List<Text> {
  shown = "[role=tab], #show-title, .entry strong, .ruler .chosen, #verdict, .truth"
  tab.texts(css(shown)) + pencilled(tab)
}

fn rounds_at_links(tab: BrowserTab) -> List<List<Text>> {
  links.map(link => {
    tab.visit(link)
    round_shown(tab)
  })
}

// A page is slow to load, so this plays a few long evenings in place of many generated ones.
test "whatever was played, and however far back a crash takes the browser, nothing is lost" {
  set_time_limit(120s)
  var rng = random.new(each(0..6))
  var tab = open_tab(links[0]), on_disk = Map<Text, Text?>()
  for session in 0..3 {
    tab.set_frame_rate(2)
    last_written = rng.below(6)
    for move in 0..5 {
      if move == last_written { on_disk = stored_texts(tab) }
      make_any_move(tab, edit rng)
    }

    // The browser starts again at a link after the last crash, and with none after the others.
    if session < 2 {
      last_played = round_shown(tab)
      tab = crash(tab, on_disk)
      tab.visit("/")
      expect round_shown(tab) == last_played
    } else {
      played = rounds_at_links(tab)
      expect rounds_at_links(crash(tab, on_disk)) == played
    }
  }
}

test "two tabs that start together after a crash both have the round, and keep their own links" {
  tab = open_tab(links[0])
  on_disk = stored_texts(tab)
  blow(tab, "D4")
  one = crash(tab, on_disk)
  one.visit("/?show=3&quartet=7")
  other = open_tab(links[0])
  expect one.texts(css("#show-title")) == ["Hide and Seek"]
  expect other.texts(css(".breaths")) == ["5 breaths left"]
}

// These are the texts that the page saved before it made backups.
fn store_as_the_older_page_did(tab: BrowserTab) {
  first = `{"seed":1,"blown":[{"note":6,"bend":0}],`
    + `"corrections":{"bass":0,"baritone":0,"lead":2,"tenor":0},"is_sung":true}`
  third = `{"seed":7,"blown":[{"note":2,"bend":0}],`
    + `"corrections":{"bass":0,"baritone":0,"lead":0,"tenor":0},"is_sung":false}`
  evening = `{"current":"hide_and_seek","rounds":{"bad_apple":`
    + first
    + `,"hide_and_seek":`
    + third
    + `},"earlier":[],"fewest_breaths":{"bad_apple":1}}`
  marks = `{"quartets":[[["hide_and_seek",7],[{"singer":"bass","error":-3}]]]}`
  tab.store(:local, "evening", evening)
  tab.store(:local, "pencil marks", marks)
}

test "all that an older page saved is there, even if it did so after this one had made a backup" {
  tab = open_blank_tab()
  if each(false, true) { open_tab(links[0]).close() }
  store_as_the_older_page_did(tab)
  tab.visit("/")
  expect tab.texts(css("#show-title, .breaths, .entry strong"))
    == ["Hide and Seek", "7 breaths left", "F3, true"]
  expect pencilled(tab) == ["Bass ♭3"]
  go_to(tab, "One Bad Apple")
  expect tab.texts(css("#verdict")) == ["It rings!"]
  expect tab.name_of(css(".record")) == "Rung in 1 breath"
}

test "a backup doesn't undo what an older page has played since the crash" {
  tab = open_tab(links[0])
  tab.click("Bass is 1 flat")
  restarted = crash(tab, Map())
  store_as_the_older_page_did(restarted)
  restarted.visit("/")
  expect restarted.texts(css(".breaths")) == ["7 breaths left"] and pencilled(restarted).size == 1
}

test "a backup that's behind, or damaged, takes nothing back" {
  tab = open_tab(links[0])
  pencil_in(tab, ["Lead 2 sharp"])
  behind = tab.stored_file("backup")?.body else panic("there's no backup")
  pencil_in(tab, ["Lead 2 sharp", "Lead 2 flat"])
  tab.click("Lead is 2 flat")
  tab.store_file("backup", behind[..each(behind.size, 40)])
  tab.reload()
  expect pencilled(tab) == ["Lead ♭2"] and tab.is_checked("Lead is 2 flat")
}
