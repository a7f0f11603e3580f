import random
import ./tuning { Singer, Tuning }

// Follows README.md's rule that every sour take is explained. It's handed the marks, and doesn't
// read them back from the round.
fn plain_slip(show: Show, errors: Tuning, blown: [Pipe], marks: Tuning) -> Slip? {
  for pipe in blown {
    (marked, real) = (reading(show, marks, pipe), reading(show, errors, pipe))
    if marked != real { return :against_a_breath(Difference { pipe, marked, real }) }
  }

  if marks.off_count() != errors.off_count() { return :wrong_number_off(marks.off_count()) }
  for note in show.pipe_notes().sorted() {
    for pipe in [Pipe { note }, Pipe { note, bend: -1 }, Pipe { note, bend: 1 }] {
      (marked, real) = (reading(show, marks, pipe), reading(show, errors, pipe))
      if not blown.has(pipe) and marked != real {
        return :never_tried(Difference { pipe, marked, real })
      }
    }
  }

  none
}

test "every wrong answer to a quartet is explained as the plain model explains it" {
  set_time_limit(120s)
  (show, breaths) = (each(Show.all), each(0, 1, 2, 5))
  var settings = deduction.pipe_settings(show), rng = random.new(breaths)
  rng.shuffle(edit settings)
  var round = Round(show, deal(show, breaths))
  for pipe in settings[..breaths] { expect round.blow(pipe) }
  for marks in tuning.all_tunings() {
    for singer in Singer.all { round.correct(singer, -marks.steps(singer)) }
    found = slip(round)
    expect found == plain_slip(show, round.errors, settings[..breaths], marks)
    expect (found is none) == (marks == round.errors)
  }
}
