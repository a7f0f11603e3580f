import random
import ./deal { deal }
import ./deduction { pipe_settings }

// Every choice of breaths, as their places. The fewest come first, and then the earliest.
fn choices(count: Int) -> List<List<Int>> {
  var found: List<List<Int>> = [[]]
  for place in 0..count { found.append(found.map(places => places + [place])) }
  found.sorted_by(places => (places.size, places[..]))
}

// Follows README.md's rule for the check, by trying each choice of breaths in turn on every
// quartet.
fn plain_check(show: Show, clues: [Clue], pencilled: [Candidate]) -> List<Finding> {
  // For each mark, which breaths each quartet that has it agrees with.
  var agreements = Map<Candidate, Set<List<Bool>>>()
  for errors in tuning.all_tunings() {
    if errors.off_count() != show.off_count { continue }
    agrees = clues.map(clue => reading(show, errors, clue.pipe) == clue.counts)
    for singer in Singer.all {
      agreements.get_or_insert(Candidate { singer, error: errors.steps(singer) }, Set()).add(agrees)
    }
  }

  var findings = List<Finding>()
  for singer in Singer.all {
    if not pencilled.any(mark => mark.singer == singer) { continue }
    var finding = Finding { singer, impossible: [], is_missing_a_mark: false }
    for error in all_steps {
      mark = Candidate { singer, error }
      quartets = agreements.get(mark) else Set()
      reason = choices(clues.size)
        .first_where(places => not quartets.any(agrees => places.all(place => agrees[place])))

      if reason is some(places) and pencilled.has(mark) {
        finding.impossible.push(Impossible { error, breaths: places.map(place => clues[place]) })
      }

      if reason is none and not pencilled.has(mark) { finding.is_missing_a_mark = true }
    }

    findings.push(finding)
  }

  findings
}

test "the check agrees with a plain model, and never calls a real error impossible" {
  set_time_limit(120s)
  (show, seed) = (each(Show.all), each(0..4))
  errors = deal(show, seed)
  var settings = pipe_settings(show), rng = random.new(seed)
  rng.shuffle(edit settings)
  every_mark = Singer.all.flat_map(singer => all_steps.map(error => Candidate { singer, error }))
  for spent in 0..=show.breaths {
    clues = settings[..spent].map(pipe => Clue { pipe, counts: reading(show, errors, pipe) })
    var some_marks = copy every_mark
    rng.shuffle(edit some_marks)
    some_marks.truncate(rng.below(every_mark.size))
    for pencilled in [every_mark, some_marks] {
      report = check(show, clues, pencilled)
      expect report == plain_check(show, clues, pencilled)
      for finding in report {
        expect finding.impossible.all(mark => mark.error != errors.steps(finding.singer))
      }
    }
  }
}

expect choices(3) == [[], [0], [1], [2], [0, 1], [0, 2], [1, 2], [0, 1, 2]]
