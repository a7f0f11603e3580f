test "one breath leaves a singer sharp or flat, and a bent pipe settles it" {
  first = Clue { pipe: Pipe { note: 6 }, counts: [3] }
  second = Clue { pipe: Pipe { note: 6, bend: 1 }, counts: [4] }
  expect possibilities(:bad_apple, []).size == 40
  expect possibilities(:bad_apple, [first]) == [Tuning { lead: -3 }, Tuning { lead: 3 }]
  expect possibilities(:bad_apple, [first, second]) == [Tuning { lead: -3 }]
}

test "a steady pipe clears a singer" {
  possible = possibilities(:bad_apple, [Clue { pipe: Pipe { note: 4 }, counts: [0] }])
  expect could_be(possible, :bass, 0) and not could_be(possible, :bass, 1)
  expect could_be(possible, :tenor, 1)
}

test "the best pipe tells the possibilities apart, and there's none once it's settled" {
  expect best_pipe(:bad_apple, [Tuning { lead: -3 }, Tuning { lead: 3 }])
    == some(Pipe { note: 6, bend: -1 })
  expect best_pipe(:bad_apple, [Tuning { lead: -3 }]) is none
}

test "of settings that are equally good, the best pipe is the flattest" {
  // Each of D4's three bends tells these two apart.
  expect best_pipe(:bad_apple, [Tuning { lead: 2 }, Tuning { lead: 3 }])
    == some(Pipe { note: 6, bend: -1 })
}

test "every reading of every setting is explained by just the errors that could make it" {
  set_time_limit(120s)
  show = each(Show.all)
  for pipe in pipe_settings(show) {
    var makers = Map<List<Int>, List<Tuning>>()
    for errors in all_tunings() {
      makers.get_or_insert(reading(show, errors, pipe), []).push(errors)
    }

    for counts, quartets in makers {
      for singer in pulses.singers_on(show, pipe.note) {
        expect errors_that_explain(show, singer, Clue { pipe, counts })
          == all_steps.filter(error => quartets.any(errors => errors.steps(singer) == error))
      }
    }
  }
}
