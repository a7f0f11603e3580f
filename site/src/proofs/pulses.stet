// Shows that a reading has the chord's throbs, one singer at a time.
part of pulses

proof fn throbs_join(some_pitches: [Int], more: [Int], reference: Int) {
  claim throbs(some_pitches + more, reference)
    == throbs(some_pitches, reference) + throbs(more, reference)
}

proof fn every_throb_is_counted(
  show: Show,
  octave: Octave,
  errors: Tuning,
  pipe: Pipe,
  singers: [Singer],
) {
  require show.pipe_notes().has(pipe.note)

  reference = show.fundamental_in(octave) * pipe.note + pipe.bend
  counts = singers.filter_map(singer => pulses(show, singer, errors.steps(singer), pipe))
  claim counts == throbs(pitches_of(show, octave, errors, singers), reference)
  claim every count in counts { 0 <= count <= max_pulses }

  if singers.first() is some(first) {
    own = harmonics(show.fundamental_in(octave) * show.note_of(first) + errors.steps(first))
    one_voice_throbs_once(show, octave, first, errors.steps(first), pipe)
    every_throb_is_counted(show, octave, errors, pipe, singers[1..])
    rest = pitches_of(show, octave, errors, singers[1..])
    prove singers == [first] + singers[1..]
    prove pitches_of(show, octave, errors, singers) == own + rest
    throbs_join(own, rest, reference)
    prove counts
      == throbs(own, reference)
        + singers[1..].filter_map(singer => pulses(show, singer, errors.steps(singer), pipe))
  }
}

proof fn one_voice_throbs_once(
  show: Show,
  octave: Octave,
  singer: Singer,
  error: Steps,
  pipe: Pipe,
) {
  require show.pipe_notes().has(pipe.note)

  own = harmonics(show.fundamental_in(octave) * show.note_of(singer) + error)
  heard = throbs(own, show.fundamental_in(octave) * pipe.note + pipe.bend)
  claim match pulses(show, singer, error, pipe) {
    some(count) => heard == [count] and 0 <= count <= max_pulses
    none => heard.is_empty()
  }
}
