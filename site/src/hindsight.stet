// Where the player went wrong, once they've sung a sour take.
import ./deal { deal }
import ./deduction { Clue, fits }
import ./pulses { Bend, Pipe, reading }
import ./round { Round }
import ./shows { Show }

// A setting of the pipe at which the marks and the real quartet give different counts.
pub data Difference { pipe: Pipe, marked: List<Int>, real: List<Int> }

pub type Slip = against_a_breath(Difference) | wrong_number_off(Int) | never_tried(Difference)

// The first thing that was wrong with the marks.
pub fn slip(round: Round) -> Slip? {
  spec sung = round.marks()
  spec fits_breaths = every clue in round.clues {
    reading(round.show, sung, clue.pipe) == clue.counts
  }

  // The breath that's blamed was heard, and is the earliest that the marks contradict.
  claim if result is some(:against_a_breath(found)) {
    tells_apart(round, found) and any at in 0..round.clues.size {
      round.clues[at] == Clue { pipe: found.pipe, counts: found.real } and every before in 0..at {
        reading(round.show, sung, round.clues[before].pipe) == round.clues[before].counts
      }
    }
  }

  claim if result is some(:wrong_number_off(count)) {
    fits_breaths and count == sung.off_count() and count != round.show.off_count
  }

  claim if result is some(:never_tried(found)) {
    fits(round.show, sung, round.clues)
      and tells_apart(round, found)
      and not round.has_tried(found.pipe)
  }

  // Only marks that throb like the real quartet at every setting go unexplained.
  claim if result is none {
    sung.off_count() == round.show.off_count and deal.throb_alike(round.show, sung, round.errors)
  }

  if first_difference(round, round.clues.map(clue => clue.pipe)) is some(found) {
    return :against_a_breath(found)
  }

  off_count = round.marks().off_count()
  if off_count != round.show.off_count { return :wrong_number_off(off_count) }

  // The marks fit every breath, so a setting at which they differ can't have been tried.
  :never_tried(try first_difference(round, settings_in_turn(round.show)))
}

const bends_in_turn: List<Bend> = [0, -1, 1]

// Looking back names the first of these that would have told, and README.md promises a true pipe
// before a bent one. deduction.pipe_settings has to put flat first, or some hints would change.
fn settings_in_turn(show: Show) -> List<Pipe> {
  claim every pipe: Pipe { result.has(pipe) == show.pipe_notes().has(pipe.note) }

  show.pipe_notes().flat_map(note => bends_in_turn.map(bend => Pipe { note, bend }))
}

fn first_difference(round: Round, settings: [Pipe]) -> Difference? {
  for pipe in settings {
    marked = reading(round.show, round.marks(), pipe)
    real = reading(round.show, round.errors, pipe)
    if marked != real { return Difference { pipe, marked, real } }
  }

  none
}

spec fn tells_apart(round: Round, found: Difference) -> Bool {
  round.show.pipe_notes().has(found.pipe.note)
    and found.marked == reading(round.show, round.marks(), found.pipe)
    and found.real == reading(round.show, round.errors, found.pipe)
    and found.marked != found.real
}

// Every sour take gets an explanation, and a chord that rings gets none.
pub proof fn just_the_sour_takes_are_explained(seed: Int, round: Round) {
  require round.errors == deal(round.show, seed)
  claim if slip(round) returns found { (found is none) == round.rings() }
}
