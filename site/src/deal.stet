// Chooses the singers' errors for a round.
import random
import ./deduction { Clue, pipe_settings, possibilities }
import ./pulses { harmonic_on, max_pulses, reading }
import ./shows { Show }
import ./tuning { Singer, Tuning }

// The same seed always gives the same quartet.
pub fn deal(show: Show, seed: Int) -> Tuning {
  claim is_fair(show, result)

  var quartets = possibilities(show, [])
  var rng = random.new(seed)
  rng.shuffle(edit quartets)
  for errors in quartets {
    if is_fair(show, errors) { return errors }
  }

  panic("every show has a fair quartet")
}

pub fn is_fair(show: Show, errors: Tuning) -> Bool {
  sounds_sour(show, errors) and overlaps_throb_slowly(show, errors) and has_no_twin(show, errors)
}

// One step is too little to hear in a whole chord. And if the errors are in proportion to the
// notes, the singers have only changed key together, and the chord rings as it is.
fn sounds_sour(show: Show, errors: Tuning) -> Bool {
  Singer.all.any(singer => errors.steps(singer).abs() >= 2) and Singer.all.any(singer => {
    errors.steps(singer) * show.note_of(:bass) != errors.bass * show.note_of(singer)
  })
}

// Two singers who meet on one of the pipe's notes also throb against each other.
fn overlaps_throb_slowly(show: Show, errors: Tuning) -> Bool {
  show.pipe_notes().all(note => {
    offsets = Singer.all.filter_map(singer => {
      harmonic_on(show, singer, note).map(harmonic => harmonic * errors.steps(singer))
    })

    offsets.all(one => offsets.all(other => one - other <= max_pulses))
  })
}

// Where overtones overlap, two different quartets may throb alike however the pipe is set.
fn has_no_twin(show: Show, errors: Tuning) -> Bool {
  clues = pipe_settings(show).map(pipe => Clue { pipe, counts: reading(show, errors, pipe) })
  possibilities(show, clues).size == 1
}
