test "a breath is spent once for each setting, until there are none left" {
  var round = Round(:bad_apple, Tuning { lead: -3 })
  expect round.blow(Pipe { note: 6 }) and round.blow(Pipe { note: 6 })
  expect round.breaths_left() == 5 and round.clues[0].counts == [3]
  for note in [4, 5, 7] { expect round.blow(Pipe { note }) }
  for note in [4, 5] { expect round.blow(Pipe { note, bend: 1 }) }
  expect not round.blow(Pipe { note: 6, bend: 1 })
  expect round.blow(Pipe { note: 6 }) and round.breaths_left() == 0
}

test "a note that isn't on the pipe can't be blown" {
  var round = Round(:last_chord, Tuning { bass: 1, baritone: 2, lead: 3, tenor: -4 })
  expect not round.blow(Pipe { note: 12 }) and round.clues.is_empty()
}

test "a correction doesn't change what the pipe finds" {
  var round = Round(:bad_apple, Tuning { lead: -3 })
  round.correct(:lead, 3)
  expect round.blow(Pipe { note: 6 }) and round.clues[0].counts == [3]
}

test "the chord rings only if all four corrections are right, and they're final once it's sung" {
  var round = Round(:bad_apple, Tuning { lead: -3 })
  round.correct(:lead, -3)
  expect not round.rings() and round.miss(:lead) == -6
  round.correct(:lead, 3)
  round.correct(:tenor, 1)
  expect not round.rings()
  round.correct(:tenor, 0)
  round.sing()
  round.correct(:bass, 2)
  expect round.rings() and not round.blow(Pipe { note: 6 })
}
