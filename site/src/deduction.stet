// What a perfect listener could work out from the breaths so far. Nothing here is told the
// singers' real errors, so the page's help can't give away more than the pulses have.
import ./pulses { Pipe, bends, reading }
import ./shows { Show }
import ./tuning { Singer, Steps, Tuning, all_steps, all_tunings }

// One breath, and the pulses that it made.
pub data Clue { pipe: Pipe, counts: List<Int> }

pub fn fits(show: Show, errors: Tuning, clues: [Clue]) -> Bool {
  errors.off_count() == show.off_count
    and clues.all(clue => reading(show, errors, clue.pipe) == clue.counts)
}

// Every way that the quartet could be off, given these clues.
pub fn possibilities(show: Show, clues: [Clue]) -> List<Tuning> {
  // The real quartet is never ruled out.
  claim every errors: Tuning {
    if fits(show, errors, clues) { result.has(errors) }
  }

  claim every errors in result { fits(show, errors, clues) }

  all_tunings().filter(errors => fits(show, errors, clues))
}

pub fn could_be(possible: [Tuning], singer: Singer, error: Steps) -> Bool {
  possible.any(errors => errors.steps(singer) == error)
}

// The errors that would have this singer make one of the clue's throbs, and leave the rest for the
// note's other singers to make. It doesn't matter here how many are off.
pub fn errors_that_explain(show: Show, singer: Singer, clue: Clue) -> List<Steps> {
  // The notebook never leaves a singer's real error out of those that it offers.
  claim every errors: Tuning {
    if reading(show, errors, clue.pipe) returns counts {
      if show.pipe_notes().has(clue.pipe.note)
          and clue.counts == counts
          and clue.pipe.note % show.note_of(singer) == 0 {
        result.has(errors.steps(singer))
      }
    }
  }

  // Nor does it offer one that the same breath rules out.
  claim every error in result {
    any errors: Tuning {
      errors.steps(singer) == error and reading(show, errors, clue.pipe) == clue.counts
    }
  }

  // His own throb is tried first, which spares most of the readings.
  tunings = all_tunings().filter(errors => has_his_throb(show, singer, errors.steps(singer), clue))
  quartets = tunings.filter(errors => reading(show, errors, clue.pipe) == clue.counts)
  all_steps.filter(error => could_be(quartets, singer, error))
}

fn has_his_throb(show: Show, singer: Singer, error: Steps, clue: Clue) -> Bool {
  pulses.pulses(show, singer, error, clue.pipe) is some(count) and clue.counts.has(count)
}

// On each note these go flat, true, sharp, and a hint names the first of those that are equally
// good. hindsight.stet lists the same settings in another order, and neither can take the other's.
pub fn pipe_settings(show: Show) -> List<Pipe> {
  claim every pipe: Pipe { result.has(pipe) == show.pipe_notes().has(pipe.note) }

  show.pipe_notes().flat_map(note => bends.map(bend => Pipe { note, bend }))
}

// The setting that leaves the fewest possibilities on average. It's none if no breath could tell
// any of them apart.
pub fn best_pipe(show: Show, possible: [Tuning]) -> Pipe? {
  best = try pipe_settings(show).min_by(pipe => confused_pairs(show, possible, pipe))
  if confused_pairs(show, possible, best) < possible.size * possible.size { best } else { none }
}

// How many ordered pairs of possibilities give the same reading with this pipe.
fn confused_pairs(show: Show, possible: [Tuning], pipe: Pipe) -> Int {
  var group_sizes = Map<List<Int>, Int>()
  for errors in possible {
    group_sizes.get_or_insert(reading(show, errors, pipe), 0) += 1
  }

  group_sizes.values().sum(size => size * size)
}
