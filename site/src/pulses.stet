// What happens when the pitch pipe is sounded against the chord.
import ./shows { Show }
import ./tuning { Singer, Steps, Tuning }

// This is four pulses a second, which a person can still count.
pub const max_pulses = 16

// How many harmonics a voice has. The first is the note that's sung, and the rest are overtones.
pub const harmonic_count = 8

// The pipe bends by only a step. If it could go past every singer, one breath would be enough to
// tell sharp from flat.
pub type Bend = Int where -1 <= it <= 1

pub const bends: List<Bend> = [-1, 0, 1]

pub data Pipe { note: Int, bend: Bend = 0 }

pub fn pipe_pitch(show: Show, pipe: Pipe) -> Int { show.fundamental * pipe.note + pipe.bend }

// An overtone multiplies a singer's error along with his pitch.
pub fn sung_pitch(show: Show, singer: Singer, error: Int, harmonic: Int) -> Int {
  (show.fundamental * show.note_of(singer) + error) * harmonic
}

// Which of a singer's harmonics lies on this note, if any does.
pub fn harmonic_on(show: Show, singer: Singer, note: Int) -> Int? {
  own_note = show.note_of(singer)
  if note % own_note == 0 { note / own_note } else { none }
}

pub fn singers_on(show: Show, note: Int) -> List<Singer> {
  Singer.all.filter(singer => harmonic_on(show, singer, note) is not none)
}

// How many times a singer throbs against the pipe in a breath. It's none if he's nowhere near it.
pub fn pulses(show: Show, singer: Singer, error: Int, pipe: Pipe) -> Int? {
  harmonic = try harmonic_on(show, singer, pipe.note)
  (sung_pitch(show, singer, error, harmonic) - pipe_pitch(show, pipe)).abs()
}

// All that a breath tells the listener: the pulses of each throb, slowest first. It doesn't say
// which singer makes which.
pub fn reading(show: Show, errors: Tuning, pipe: Pipe) -> List<Int> {
  claim if show.pipe_notes().has(pipe.note) {
    every count in result { 0 <= count <= max_pulses }
  }

  Singer.all.filter_map(singer => pulses(show, singer, errors.steps(singer), pipe)).sorted()
}

// The count is the distance between the pipe and the singer's harmonic, with no sign.
pub proof fn pulses_are_the_distance(show: Show, singer: Singer, error: Steps, pipe: Pipe) {
  require show.pipe_notes().has(pipe.note)
  claim every harmonic in 1..=harmonic_count {
    if harmonic * show.note_of(singer) == pipe.note {
      pulses(show, singer, error, pipe) == some((harmonic * error - pipe.bend).abs())
    }
  }
}

// The reading leaves out no throb that could be counted, and has none that isn't sung.
pub proof fn only_near_harmonics_throb(show: Show, singer: Singer, error: Steps, pipe: Pipe) {
  require show.pipe_notes().has(pipe.note)
  claim every harmonic in 1..=harmonic_count {
    distance = (sung_pitch(show, singer, error, harmonic) - pipe_pitch(show, pipe)).abs()
    if harmonic_on(show, singer, pipe.note) == some(harmonic) {
      distance <= max_pulses
    } else {
      distance >= 100
    }
  }

  claim if harmonic_on(show, singer, pipe.note) is some(harmonic) {
    1 <= harmonic <= harmonic_count
  }
}

// Against a true pipe, a singer who's sharp throbs just like one who's as far flat.
pub proof fn sharp_throbs_like_flat(show: Show, singer: Singer, error: Steps, note: Int) {
  require show.pipe_notes().has(note)
  claim pulses(show, singer, error, Pipe { note }) == pulses(show, singer, -error, Pipe { note })
}
