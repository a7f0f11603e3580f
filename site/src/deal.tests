import ./deduction { best_pipe }

// Follows the best pipe down every branch, and gives the most breaths that any quartet needs. A
// group that no pipe can split has to be one that's never dealt.
fn most_breaths_needed(show: Show, possible: [Tuning]) -> Int {
  pipe = best_pipe(show, possible) else {
    expect possible.size == 1 or not is_fair(show, possible[0])
    return 0
  }

  var groups = Map<List<Int>, List<Tuning>>()
  for errors in possible {
    groups.get_or_insert(reading(show, errors, pipe), []).push(errors)
  }

  1 + (groups.values().map(group => most_breaths_needed(show, group)).max() else 0)
}

test "every quartet that can be dealt can be worked out with a breath to spare" {
  set_time_limit(120s)
  for show in Show.all {
    expect most_breaths_needed(show, possibilities(show, [])) == show.breaths - 1
  }
}

test "each show deals many different quartets, with as many singers off as it says" {
  set_time_limit(120s)
  for show in Show.all {
    quartets = List.filled_by(20, seed => deal(show, seed))
    expect quartets.all(errors => errors.off_count() == show.off_count)
    expect Set.of(quartets).size >= 10
    expect deal(show, 7) == quartets[7]
  }
}

test "a chord that has only changed key isn't dealt, nor one that's barely off" {
  expect not sounds_sour(:hide_and_seek, Tuning { bass: 2, baritone: 3, lead: 4, tenor: 5 })
  expect not sounds_sour(:bad_apple, Tuning { lead: 1 })
  expect sounds_sour(:bad_apple, Tuning { lead: -2 })
}

test "overtones that would clash too fast to count aren't dealt" {
  // The bass's third harmonic meets the baritone's second.
  expect is_fair(:close_shave, Tuning { bass: 4, baritone: -2, lead: 1, tenor: 1 })
  expect not is_fair(:close_shave, Tuning { bass: 5, baritone: -1, lead: 1, tenor: 1 })
}

test "two quartets whose overtones have changed places aren't dealt" {
  expect not is_fair(:last_chord, Tuning { bass: 1, baritone: 1, lead: 3, tenor: 4 })
  expect not is_fair(:last_chord, Tuning { bass: 1, baritone: 2, lead: 3, tenor: 2 })
}
