// Checks the player's pencil marks against the breaths. Nothing here is told the singers' real
// errors, so quartets that gave the same counts get the same report.
import ./deduction { Clue, possibilities }
import ./pencil { Candidate }
import ./pulses { reading }
import ./round { Round }
import ./shows { Show }
import ./tuning { Singer, Steps, Tuning, all_steps }

// A pencilled mark, and the breaths that rule it out. It takes none to rule out "in tune" when all
// four are off.
pub data Impossible { error: Steps, breaths: List<Clue> }

pub data Finding { singer: Singer, impossible: List<Impossible>, is_missing_a_mark: Bool }

// What there is to say about each singer who has pencil marks.
pub fn check(show: Show, clues: [Clue], pencilled: [Candidate]) -> List<Finding> {
  claim every finding in result { is_true(show, clues, pencilled, finding) }
  claim every singer: Singer {
    result.any(finding => finding.singer == singer) == pencilled.any(mark => mark.singer == singer)
  }

  singers = Singer.all.filter(singer => pencilled.any(mark => mark.singer == singer))
  singers.map(singer => check_singer(show, clues, pencilled, singer))
}

fn check_singer(show: Show, clues: [Clue], pencilled: [Candidate], singer: Singer) -> Finding {
  claim result.singer == singer and is_true(show, clues, pencilled, result)

  quartets = possibilities(show, [])
  var impossible = List<Impossible>(), is_missing_a_mark = false
  for done, error in all_steps {
    invariant every mark in impossible { is_reason(show, clues, singer, mark) }
    invariant every other: Steps {
      impossible.any(mark => mark.error == other)
        == (all_steps[..done].has(other)
          and pencilled.has(Candidate { singer, error: other })
          and not is_possible(show, clues, singer, other))
    }

    invariant is_missing_a_mark == any other in all_steps[..done] {
      is_possible(show, clues, singer, other)
        and not pencilled.has(Candidate { singer, error: other })
    }

    is_pencilled = pencilled.has(Candidate { singer, error })
    match why_not(show, clues, quartets, singer, error) {
      some(breaths) => if is_pencilled { impossible.push(Impossible { error, breaths }) }
      none => if not is_pencilled { is_missing_a_mark = true }
    }
  }

  Finding { singer, impossible, is_missing_a_mark }
}

// The breaths that rule out this mark. It's none if the mark is possible.
fn why_not(
  show: Show,
  clues: [Clue],
  quartets: [Tuning],
  singer: Singer,
  error: Steps,
) -> List<Clue>? {
  proved require every errors: Tuning {
    quartets.has(errors) == (errors.off_count() == show.off_count)
  }

  claim (result is none) == is_possible(show, clues, singer, error)
  claim if result is some(breaths) {
    is_reason(show, clues, singer, Impossible { error, breaths })
  }

  shortest_reason(show, clues, quartets.filter(errors => errors.steps(singer) == error))
}

// The fewest of these breaths that leave none of the suspects. Among equally few, it takes those
// whose first is earliest, then their second, and so on.
fn shortest_reason(show: Show, clues: [Clue], suspects: [Tuning]) -> List<Clue>? {
  claim if result is some(named) {
    every clue in named { clues.has(clue) } and leave_none(show, named, suspects)
  }

  claim (result is none) == not leave_none(show, clues, suspects)
  claim every kept: List<Clue> {
    if result is some(named) and leave_none(show, clues.filter(clue => kept.has(clue)), suspects) {
      named.size <= clues.count(clue => kept.has(clue))
    }
  }

  if suspects.is_empty() { return [] }
  first = try clues.first()
  left = suspects.filter(errors => reading(show, errors, first.pipe) == first.counts)
  if left.is_empty() { return [first] }
  others = try shortest_reason(show, clues[1..], left)
  if shortest_reason(show, clues[1..], suspects) is some(without) and without.size <= others.size {
    return without
  }

  [first] + others
}

spec fn leave_none(show: Show, clues: [Clue], suspects: [Tuning]) -> Bool {
  every errors in suspects {
    any clue in clues { reading(show, errors, clue.pipe) != clue.counts }
  }
}

// Some quartet has this mark, and fits these breaths and the show's number of singers off.
spec fn is_possible(show: Show, clues: [Clue], singer: Singer, error: Steps) -> Bool {
  any errors: Tuning {
    errors.steps(singer) == error
      and errors.off_count() == show.off_count
      and every clue in clues { reading(show, errors, clue.pipe) == clue.counts }
  }
}

// The named breaths were heard, they really rule the mark out, and no fewer would.
spec fn is_reason(show: Show, clues: [Clue], singer: Singer, mark: Impossible) -> Bool {
  every clue in mark.breaths { clues.has(clue) }
    and not is_possible(show, mark.breaths, singer, mark.error)
    and every kept: List<Clue> {
      if clues.count(clue => kept.has(clue)) < mark.breaths.size {
        is_possible(show, clues.filter(clue => kept.has(clue)), singer, mark.error)
      }
    }
}

spec fn is_true(show: Show, clues: [Clue], pencilled: [Candidate], finding: Finding) -> Bool {
  singer = finding.singer
  lists_the_impossible = every error: Steps {
    finding.impossible.any(mark => mark.error == error)
      == (pencilled.has(Candidate { singer, error })
        and not is_possible(show, clues, singer, error))
  }

  is_incomplete = any error: Steps {
    is_possible(show, clues, singer, error) and not pencilled.has(Candidate { singer, error })
  }

  lists_the_impossible
    and finding.is_missing_a_mark == is_incomplete
    and every mark in finding.impossible { is_reason(show, clues, singer, mark) }
}

// Whatever has been pencilled in, the check never calls a singer's real error impossible.
pub proof fn the_truth_is_never_impossible(round: Round, pencilled: [Candidate]) {
  claim if check(round.show, round.clues, pencilled) returns report {
    every finding in report {
      every mark in finding.impossible { mark.error != round.errors.steps(finding.singer) }
    }
  }
}

// The page says "all four are off" when no breath is named.
pub proof fn only_in_tune_needs_no_breath(show: Show, singer: Singer, error: Steps) {
  claim is_possible(show, [], singer, error) or (error == 0 and show.off_count == 4)

  errors = quartet_with(show, singer, error)
  prove errors.steps(singer) == error
  prove errors.off_count() == show.off_count or (error == 0 and show.off_count == 4)
}

// Beside this singer, just enough of the others are a step sharp.
spec fn quartet_with(show: Show, singer: Singer, error: Steps) -> Tuning {
  var errors = Tuning {}
  errors.set(singer, error)
  for other in Singer.all {
    if other != singer and errors.off_count() < show.off_count { errors.set(other, 1) }
  }

  errors
}
