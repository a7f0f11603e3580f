// Checks the player's pencil marks against the breaths. Nothing here is told the singers' real
// errors, so quartets that gave the same counts get the same report.
import ./deduction { Clue, could_be, fits, possibilities }
import ./pencil { Candidate }
import ./pulses { reading }
import ./shows { Show }
import ./tuning { Singer, Steps, Tuning, all_steps }

// A pencilled mark, and the breaths that rule it out. It takes none to rule out "in tune" when all
// four are off.
pub data Impossible { error: Steps, breaths: List<Clue> }

pub data Finding { singer: Singer, impossible: List<Impossible>, is_missing_a_mark: Bool }

// What there is to say about each singer who has pencil marks.
pub fn check(show: Show, clues: [Clue], pencilled: [Candidate]) -> List<Finding> {
  claim every finding in result { is_true(show, clues, pencilled, finding) }
  claim every singer: Singer {
    result.any(finding => finding.singer == singer) == pencilled.any(mark => mark.singer == singer)
  }

  (quartets, possible) = (possibilities(show, []), possibilities(show, clues))
  singers = Singer.all.filter(singer => pencilled.any(mark => mark.singer == singer))
  singers.map(singer => {
    wrong = all_steps.filter(
      error => pencilled.has(Candidate { singer, error }) and not could_be(possible, singer, error)
    )

    impossible = wrong.map(error => {
      suspects = quartets.filter(errors => errors.steps(singer) == error)
      breaths = fewest_breaths(show, clues, suspects) else panic("all of the breaths rule it out")
      Impossible { error, breaths }
    })

    is_missing_a_mark =
      possible.any(errors => not pencilled.has(Candidate { singer, error: errors.steps(singer) }))
    Finding { singer, impossible, is_missing_a_mark }
  })
}

// The fewest of these breaths that leave none of the suspects. Among equally few, it takes those
// whose first is earliest, then their second, and so on.
fn fewest_breaths(show: Show, clues: [Clue], suspects: [Tuning]) -> List<Clue>? {
  if suspects.is_empty() { return [] }
  first = try clues.first()
  left = suspects.filter(errors => reading(show, errors, first.pipe) == first.counts)
  if left.is_empty() { return [first] }
  others = try fewest_breaths(show, clues[1..], left)
  if fewest_breaths(show, clues[1..], suspects) is some(without) and without.size <= others.size {
    return without
  }

  [first] + others
}

// Some quartet has this mark, and fits these breaths and the show's number of singers off.
spec fn is_possible(show: Show, clues: [Clue], singer: Singer, error: Steps) -> Bool {
  any errors: Tuning { errors.steps(singer) == error and fits(show, errors, clues) }
}

spec fn is_true(show: Show, clues: [Clue], pencilled: [Candidate], finding: Finding) -> Bool {
  singer = finding.singer
  every error: Steps {
    finding.impossible.any(mark => mark.error == error)
      == (pencilled.has(Candidate { singer, error })
        and not is_possible(show, clues, singer, error))
  }
    and finding.is_missing_a_mark == any error: Steps {
      is_possible(show, clues, singer, error) and not pencilled.has(Candidate { singer, error })
    }
}
