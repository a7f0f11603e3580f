// The round that's being played, and the things that the player can do in it.
import router
import ./deal { deal }
import ./playback
import ./pulses { Bend, Pipe }
import ./round { Round }
import ./shows { Show }
import ./sounds
import ./tuning { Singer, Steps }

const seed_count = 1_000_000

// What the sign above the stage is showing.
pub type Sign = welcome | blend(Pipe) | slide(Round)

pub var round = first_round()
pub var pipe = first_pipe(@round.show)
pub var sign = Sign.welcome

// Whether the latest blow spent a breath, as a replay doesn't.
pub var is_first_hearing = false

// The verdict is held back until the singers have slid to their new notes.
pub live has_verdict =
  @round.is_sung and not (playback.cue is some(:performance) and playback.is_sliding)

// An address such as ?show=2&quartet=17 always deals the same quartet.
fn first_round() -> Round {
  show = Show.all.first_where(show => router.query("show") == "{show.number()}") else :bad_apple
  seed = router.query("quartet")?.to_int() else Random.below(seed_count)
  Round(show, deal(show, seed))
}

fn first_pipe(show: Show) -> Pipe { Pipe { note: show.pipe_notes()[0] } }

pub fn start(show: Show) {
  playback.stop()
  @round = Round(show, deal(show, Random.below(seed_count)))
  @pipe = first_pipe(show)
  @sign = :welcome
}

pub fn hear_chord() {
  playback.play(:chord, sounds.chord(@round.show, @round.errors))
}

pub fn choose_note(note: Int) { @pipe.note = note }

pub fn bend_pipe(bend: Bend) { @pipe.bend = bend }

pub fn blow(setting: Pipe) {
  is_new = not @round.has_tried(setting)
  if not @round.blow(setting) { return }
  @is_first_hearing = is_new
  @sign = :blend(setting)
  playback.play(:breath(setting), sounds.breath(@round.show, @round.errors, setting))
}

pub fn correct(singer: Singer, steps: Steps) { @round.correct(singer, steps) }

pub fn sing() {
  @round.sing()
  perform(:performance, @round)
}

// Everyone gets to hear the chord ring, even after a wrong answer.
pub fn encore() { perform(:encore, @round.perfected()) }

fn perform(cue: playback.Cue, sung: Round) {
  @sign = :slide(sung)
  playback.play(cue, sounds.performance(sung.show, sung.errors, sung.corrections))
  Window.scroll_into_view("stage")
}
