// The marks that the player has pencilled in. No round holds them, so they can't affect a take.
import json { Json }
import ./round { Round }
import ./shows { Show }
import ./tuning { Singer, Steps }

// An error that a singer might have.
pub data Candidate { singer: Singer, error: Steps }

pub Candidate is Json

// Every quartet's pencil marks, by show and seed. They're saved apart from the evening, since a tab
// that's still running an older version of the page would drop them from that.
pub type PencilMarks { quartets: Map<(Show, Int), List<Candidate>> = Map() }

pub PencilMarks is Json

pub fn PencilMarks.new() -> PencilMarks { PencilMarks {} }

pub fn PencilMarks.of(self, show: Show, seed: Int) -> List<Candidate> {
  @quartets.get((show, seed)) else []
}

// Marks are changed one at a time, so a tab that's behind can't undo those that it hasn't seen.
pub fn PencilMarks.set(edit self, seed: Int, round: Round, mark: Candidate, is_pencilled: Bool) {
  claim if round.is_sung {
    identical(self, old self)
  } else {
    @of(round.show, seed).has(mark) == is_pencilled
  }

  // No other mark comes or goes, in this quartet or in any other.
  claim every other: Candidate {
    other == mark or @of(round.show, seed).has(other) == (old self).of(round.show, seed).has(other)
  }

  claim every show: Show {
    every other: Int {
      if show != round.show or other != seed { @of(show, other) == (old self).of(show, other) }
    }
  }

  if round.is_sung { return }
  edit marks = @quartets.get_or_insert((round.show, seed), [])
  if not is_pencilled {
    marks.retain(other => other != mark)
  } else if not marks.has(mark) {
    marks.push(mark)
  }
}
