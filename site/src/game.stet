// The round that's being played, and the things that the player can do in it.
import router
import ./deal { deal }
import ./playback
import ./pulses { Bend, Pipe }
import ./round { Round }
import ./shows { Show }
import ./sounds

const seed_count = 1_000_000

pub var round = first_round()
pub var pipe = Pipe { note: @round.show.pipe_notes()[0] }
pub var last_blown: Pipe? = none

// An address such as ?show=2&quartet=17 always deals the same quartet.
fn first_round() -> Round {
  show = Show.all.first_where(show => router.query("show") == "{show.number()}") else :bad_apple
  seed = router.query("quartet")?.to_int() else Random.below(seed_count)
  Round(show, deal(show, seed))
}

pub fn hear_chord() {
  playback.play(:chord, sounds.chord(@round.show, @round.errors))
}

pub fn choose_note(note: Int) { @pipe.note = note }

pub fn bend_pipe(bend: Bend) { @pipe.bend = bend }

pub fn blow(setting: Pipe) {
  if not @round.blow(setting) { return }
  @last_blown = setting
  playback.play(:breath(setting), sounds.breath(@round.show, @round.errors, setting))
}
