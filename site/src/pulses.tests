test "a singer throbs once for each step between him and the pipe" {
  errors = Tuning { lead: -3 }
  expect reading(:bad_apple, errors, Pipe { note: 6 }) == [3]
  expect reading(:bad_apple, errors, Pipe { note: 6, bend: 1 }) == [4]
  expect reading(:bad_apple, errors, Pipe { note: 6, bend: -1 }) == [2]
  expect reading(:bad_apple, errors, Pipe { note: 5 }) == [0]
}

test "an overtone multiplies the error, but not the pipe's bend" {
  expect reading(:double_trouble, Tuning { bass: 4 }, Pipe { note: 6, bend: 1 }) == [7]
}

test "overlapping singers are read slowest first, whoever they are" {
  pipe = Pipe { note: 6 }
  expect singers_on(:last_chord, 6) == [:bass, :baritone, :tenor]
  expect reading(:last_chord, Tuning { bass: -5, baritone: 1, tenor: 4 }, pipe) == [2, 4, 15]
  expect reading(:last_chord, Tuning { bass: 1, baritone: 2, tenor: -5 }, pipe) == [3, 4, 5]
}

test "every note of a pipe meets someone, and everyone is met" (show: Show) {
  notes = show.pipe_notes()
  expect notes.all(note => not singers_on(show, note).is_empty())
  expect Singer.all.all(singer => notes.any(note => singers_on(show, note).has(singer)))
}

test "however the pipe is bent, some flat singer throbs just like a sharp one" (bend: Bend) {
  pipe = Pipe { note: 4, bend }
  expect pulses(:bad_apple, :bass, bend - 3, pipe) == pulses(:bad_apple, :bass, bend + 3, pipe)
}
