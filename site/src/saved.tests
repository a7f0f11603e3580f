import ./deduction

fn played(breaths: Int, lead_correction: tuning.Steps, seed: Int = 1) -> Round {
  var round = Round(:bad_apple, deal(:bad_apple, seed))
  for note in 4..4 + breaths { expect round.blow(Pipe { note, bend: 1 }) }
  round.correct(:lead, lead_correction)
  round.sing()
  round
}

test "replaying a round's moves gives the same round" {
  round = played(3, -4)
  expect Moves.of(1, round).replay(:bad_apple) == round
}

test "moves that the rules don't allow are dropped" {
  moves = Moves { seed: 1, blown: [Pipe { note: 99 }] + deduction.pipe_settings(:bad_apple) }
  expect moves.replay(:bad_apple).clues.map(clue => clue.pipe.note) == [4, 4, 4, 5, 5, 5]
}

test "only a chord that rings sets a record, and a slower one doesn't replace it" {
  var evening = Evening {}
  evening.record(1, played(1, -2))
  expect evening.fewest_breaths.is_empty()
  for (seed, breaths) in [(2, 3), (3, 2), (4, 4)] {
    evening.record(seed, played(breaths, 0, seed: seed).perfected())
  }

  expect evening.fewest_breaths.get("bad_apple") == 2
}

test "a tab that's behind sets no record with a second take, or with breaths that it missed" {
  is_sung = each(false, true)
  var evening = Evening {}
  blown: List<Pipe> = [Pipe { note: 6 }, Pipe { note: 4, bend: 1 }]
  evening.record(1, Moves { seed: 1, blown, is_sung }.replay(:bad_apple))
  evening.record(1, played(1, 2))
  expect evening.fewest_breaths.get("bad_apple") == if is_sung { none } else { some(2) }
  expect evening.moves(:bad_apple, 1).replay(:bad_apple).rings() != is_sung
}
