// What happens when the pitch pipe is sounded against the chord.
import ./shows { Show }
import ./tuning { Octave, Singer, Steps, Tuning }

part proofs/pulses

// This is four pulses a second, which a person can still count.
pub const max_pulses = 16

// How many harmonics a voice has. The first is the note that's sung, and the rest are overtones.
pub const harmonic_count = 8

// The pipe bends by only a step. If it could go past every singer, one breath would be enough to
// tell sharp from flat.
pub type Bend = Int where -1 <= it <= 1

pub const bends: List<Bend> = [-1, 0, 1]

pub data Pipe { note: Int, bend: Bend = 0 }

pub fn pipe_pitch(show: Show, octave: Octave, pipe: Pipe) -> Int {
  show.fundamental_in(octave) * pipe.note + pipe.bend
}

// An overtone multiplies a singer's error along with his pitch.
pub fn sung_pitch(show: Show, octave: Octave, singer: Singer, error: Int, harmonic: Int) -> Int {
  (show.fundamental_in(octave) * show.note_of(singer) + error) * harmonic
}

// Which of a singer's harmonics lies on this note, if any does.
pub fn harmonic_on(show: Show, singer: Singer, note: Int) -> Int? {
  own_note = show.note_of(singer)
  if note % own_note == 0 { note / own_note } else { none }
}

pub fn singers_on(show: Show, note: Int) -> List<Singer> {
  Singer.all.filter(singer => harmonic_on(show, singer, note) is not none)
}

// How many times a singer throbs against the pipe in a breath, which is the same in either octave.
// It's none if he's nowhere near it.
pub fn pulses(show: Show, singer: Singer, error: Int, pipe: Pipe) -> Int? {
  harmonic = try harmonic_on(show, singer, pipe.note)
  (sung_pitch(show, :usual, singer, error, harmonic) - pipe_pitch(show, :usual, pipe)).abs()
}

// All that a breath tells the listener: the pulses of each throb, slowest first. It doesn't say
// which singer makes which.
pub fn reading(show: Show, errors: Tuning, pipe: Pipe) -> List<Int> {
  spec is_on_pipe = show.pipe_notes().has(pipe.note)
  claim if is_on_pipe {
    every count in result { 0 <= count <= max_pulses }
  }

  // It has one count for each harmonic of the chord that's near the pipe, and there's always one.
  claim if is_on_pipe {
    every octave: Octave {
      reference = show.fundamental_in(octave) * pipe.note + pipe.bend
      is_permutation(result, throbs(pitches_of(show, octave, errors, Singer.all), reference))
    }
  }

  claim if is_on_pipe { not result.is_empty() }
  claim every singer: Singer {
    if pulses(show, singer, errors.steps(singer), pipe) is some(count) { result.has(count) }
  }

  // Their order is settled by the counts, so it can't tell whose they are.
  claim every later in 1..result.size { result[later - 1] <= result[later] }

  counts = Singer.all.filter_map(singer => pulses(show, singer, errors.steps(singer), pipe))
  proof if is_on_pipe {
    every_throb_is_counted(show, :usual, errors, pipe, Singer.all)
    every_throb_is_counted(show, :up, errors, pipe, Singer.all)
  }

  counts.sorted()
}

// Every pitch that these singers sing, worked out afresh for the claims to compare with.
pub spec fn pitches_of(show: Show, octave: Octave, errors: Tuning, singers: [Singer]) -> [Int] {
  singers.flat_map(
    singer => harmonics(show.fundamental_in(octave) * show.note_of(singer) + errors.steps(singer))
  )
}

pub spec fn harmonics(pitch: Int) -> [Int] {
  [pitch, 2 * pitch, 3 * pitch, 4 * pitch, 5 * pitch, 6 * pitch, 7 * pitch, 8 * pitch]
}

// Two pitches throb as often as they're steps apart. From 25 Hz on, an ear no longer hears pulses.
pub spec fn throbs(pitches: [Int], reference: Int) -> [Int] {
  opaque
  pitches.map(pitch => (pitch - reference).abs()).filter(distance => distance < 100)
}

// The count is the distance between the pipe and the singer's harmonic, with no sign.
pub proof fn pulses_are_the_distance(show: Show, singer: Singer, error: Steps, pipe: Pipe) {
  require show.pipe_notes().has(pipe.note)
  claim every harmonic in 1..=harmonic_count {
    if harmonic * show.note_of(singer) == pipe.note {
      pulses(show, singer, error, pipe) == some((harmonic * error - pipe.bend).abs())
    }
  }
}

// The reading leaves out no throb that could be counted, and has none that isn't sung.
pub proof fn only_near_harmonics_throb(
  show: Show,
  octave: Octave,
  singer: Singer,
  error: Steps,
  pipe: Pipe,
) {
  require show.pipe_notes().has(pipe.note)
  claim every harmonic in 1..=harmonic_count {
    distance =
      (sung_pitch(show, octave, singer, error, harmonic) - pipe_pitch(show, octave, pipe)).abs()
    if harmonic_on(show, singer, pipe.note) == some(harmonic) {
      distance <= max_pulses
    } else {
      distance >= 100
    }
  }

  claim if harmonic_on(show, singer, pipe.note) is some(harmonic) {
    1 <= harmonic <= harmonic_count
  }
}

// Against a true pipe, a singer who's sharp throbs just like one who's as far flat.
pub proof fn sharp_throbs_like_flat(show: Show, singer: Singer, error: Steps, note: Int) {
  require show.pipe_notes().has(note)
  claim pulses(show, singer, error, Pipe { note }) == pulses(show, singer, -error, Pipe { note })
}

// Going up doubles every true note, and leaves a bent pipe or a sour singer as far from it as
// before.
pub proof fn only_true_notes_double(show: Show, singer: Singer, error: Int, pipe: Pipe) {
  claim pipe_pitch(show, :usual, pipe) == show.fundamental * pipe.note + pipe.bend
  claim pipe_pitch(show, :up, pipe) == 2 * show.fundamental * pipe.note + pipe.bend
  claim sung_pitch(show, :usual, singer, error, 1)
    == show.fundamental * show.note_of(singer) + error
  claim sung_pitch(show, :up, singer, error, 1)
    == 2 * show.fundamental * show.note_of(singer) + error
}
