import test_tabs { BrowserTab, css, open_tab, wait }
import ./deal { deal }
import ./shows { Show }
import ./speaker { Speaker }
import ./synth { Sound }
import ./tuning { Singer, Tuning, hertz }

pub data FakeSpeaker {}

pub FakeSpeaker is Speaker {
  fn play(self, _sound: Sound) -> Speaker.play { :starts_in(0s) }

  fn stop(self) {}
}

// Opens a show with a quartet that has just these errors.
pub fn open_quartet(show: Show, seed: Int, errors: Tuning) -> BrowserTab {
  expect deal(show, seed) == errors
  tab = open_tab("/?show={show.number()}&quartet={seed}")
  tab.set_frame_rate(20)
  tab
}

// Most tests play this one, which is at ?show=1&quartet=1. The Lead is 2 flat, on D4.
pub fn open_first() -> BrowserTab { open_quartet(:bad_apple, 1, Tuning { lead: -2 }) }

pub fn show_tab(title: Str) -> Text { css("[role=tab]", showing: title) }

pub fn go_to(tab: BrowserTab, title: Str) { tab.click(show_tab(title)) }

// Two chords are the same only if their singers have the same errors.
pub fn hear_chord(tab: BrowserTab) -> Sound {
  tab.click("Hear the chord")
  Speaker.play.calls.last()?.args.sound else panic("nothing sounded")
}

// The frequencies of the pipe and the one singer whom it meets.
pub fn loudest(breath: Sound) -> List<F64> {
  breath.tones.filter(tone => tone.level.abs() == 1.0).map(tone => hertz(tone.pitch))
}

pub fn set_pipe(tab: BrowserTab, note: Str, bend: Str) {
  tab.click(css("label:has([name=note])", showing: note))
  tab.click(css("label:has([name=bend])", showing: bend))
}

// Sets the pipe, blows it, and waits for the breath to end.
pub fn blow(tab: BrowserTab, note: Str, bend: Str = "true") {
  set_pipe(tab, note, bend)
  tab.click("Blow")
  wait(4100ms)
}

pub fn number(tab: BrowserTab, selector: Str, attribute: Str) -> F64 {
  tab.attribute(css(selector), attribute)?.to_float() else panic("{selector} has no {attribute}")
}

// Reads a ribbon back from the page, as its loudness at each point of a breath.
pub fn drawn_levels(tab: BrowserTab, polygon: Str, height: F64) -> List<F64> {
  points = (tab.attribute(css(polygon), "points") else panic("no ribbon")).split(' ').list()
  points[..points.size / 2].map(point => {
    (_, y) = point.cut(',')
    -2.0 * (y?.to_float() else panic("a point has two numbers")) / height
  })
}

pub fn sing(tab: BrowserTab) {
  tab.click("Sing it!")
  wait(3s)
}

// Presses each of these marks with the pencil, which rubs out one that's there, and puts it down.
pub fn pencil_in(tab: BrowserTab, marks: [Text]) {
  tab.click("Use the pencil")
  for mark in marks { tab.click("Pencil {mark}") }
  tab.click("Use the pencil")
}

pub fn pencilled(tab: BrowserTab) -> List<Text> {
  Singer.all.flat_map(singer => {
    tab.texts(css(".ruler.{singer.name} .pencilled")).map(mark => "{singer.label} {mark}")
  })
}
