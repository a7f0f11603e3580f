// Chooses the singers' errors for a round.
import random
import ./deduction { Clue, pipe_settings, possibilities }
import ./pulses { Pipe, harmonic_on, max_pulses, reading }
import ./shows { Show }
import ./tuning { Singer, Tuning }

// The same seed always gives the same quartet.
pub fn deal(show: Show, seed: Int) -> Tuning {
  claim is_fair(show, result)
  claim result.off_count() == show.off_count

  // The rest say what a player is owed, without relying on is_fair. Somebody is plainly off.
  claim any singer: Singer { result.steps(singer).abs() >= 2 }

  // The singers haven't all just moved to another key.
  claim any singer: Singer {
    result.steps(singer) * show.note_of(:bass) != result.bass * show.note_of(singer)
  }

  // No two singers throb too fast against each other on a note of the pipe.
  claim every note in show.pipe_notes() { is_countable(show, result, note) }

  // No other quartet throbs like this one at every setting of the pipe.
  claim every other: Tuning {
    if other.off_count() == show.off_count and throb_alike(show, other, result) { other == result }
  }

  var quartets = possibilities(show, [])
  var rng = random.new(seed)
  rng.shuffle(edit quartets)
  for errors in quartets {
    if is_fair(show, errors) { return errors }
  }

  panic("every show has a fair quartet")
}

spec fn is_countable(show: Show, errors: Tuning, note: Int) -> Bool {
  opaque
  every one: Singer {
    every other: Singer {
      if note % show.note_of(one) == 0 and note % show.note_of(other) == 0 {
        note / show.note_of(one) * errors.steps(one)
            - note / show.note_of(other) * errors.steps(other)
          <= 16
      }
    }
  }
}

pub spec fn throb_alike(show: Show, one: Tuning, other: Tuning) -> Bool {
  every pipe: Pipe {
    if show.pipe_notes().has(pipe.note) { reading(show, one, pipe) == reading(show, other, pipe) }
  }
}

pub fn is_fair(show: Show, errors: Tuning) -> Bool {
  sounds_sour(show, errors)
    and show.pipe_notes().all(note => overlaps_throb_slowly(show, errors, note))
    and has_no_twin(show, errors)
}

// One step is too little to hear in a whole chord. And if the errors are in proportion to the
// notes, the singers have only changed key together, and the chord rings as it is.
fn sounds_sour(show: Show, errors: Tuning) -> Bool {
  Singer.all.any(singer => errors.steps(singer).abs() >= 2) and Singer.all.any(singer => {
    errors.steps(singer) * show.note_of(:bass) != errors.bass * show.note_of(singer)
  })
}

// Two singers who meet on one of the pipe's notes also throb against each other.
fn overlaps_throb_slowly(show: Show, errors: Tuning, note: Int) -> Bool {
  claim if result { is_countable(show, errors, note) }

  offsets = Singer.all.filter_map(singer => {
    harmonic_on(show, singer, note).map(harmonic => harmonic * errors.steps(singer))
  })

  offsets.all(one => offsets.all(other => one - other <= max_pulses))
}

// Where overtones overlap, two different quartets may throb alike however the pipe is set.
fn has_no_twin(show: Show, errors: Tuning) -> Bool {
  claim if result and errors.off_count() == show.off_count {
    every other: Tuning {
      if other.off_count() == show.off_count and throb_alike(show, other, errors) {
        other == errors
      }
    }
  }

  clues = pipe_settings(show).map(pipe => Clue { pipe, counts: reading(show, errors, pipe) })
  prove every clue in clues {
    show.pipe_notes().has(clue.pipe.note) and clue.counts == reading(show, errors, clue.pipe)
  }

  possibilities(show, clues).size == 1
}
