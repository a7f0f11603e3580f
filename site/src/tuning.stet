// The four singers, and how far each one is from his true pitch.
//
// Every pitch in the game is a whole number of tuning steps. A step is a quarter of a hertz and a
// breath lasts four seconds, so two pitches that are n steps apart throb n times in a breath.

pub const breath_seconds = 4
pub const max_error = 5

pub table Singer | label: Str {
  bass           | "Bass"
  baritone       | "Baritone"
  lead           | "Lead"
  tenor          | "Tenor"
}

// Where the listener hears the chord and the pipe. A step is the same size in both, so going up
// doubles the true notes but not the errors or the bends, and every throb keeps its speed.
pub type Octave = usual | up

// A negative number is flat, and a positive one is sharp.
pub type Steps = Int where -max_error <= it <= max_error

pub const all_steps: List<Steps> = [-5, -4, -3, -2, -1, 0, 1, 2, 3, 4, 5]

// A number of steps for each singer, which may be their errors or their corrections.
pub data Tuning { bass: Steps = 0, baritone: Steps = 0, lead: Steps = 0, tenor: Steps = 0 }

pub fn Tuning.steps(self, singer: Singer) -> Steps {
  match singer {
    :bass => @bass
    :baritone => @baritone
    :lead => @lead
    :tenor => @tenor
  }
}

pub fn Tuning.set(edit self, singer: Singer, steps: Steps) {
  claim @steps(singer) == steps
  claim every other: Singer { other == singer or @steps(other) == (old self).steps(other) }

  match singer {
    :bass => @bass = steps
    :baritone => @baritone = steps
    :lead => @lead = steps
    :tenor => @tenor = steps
  }
}

pub fn Tuning.off_count(self) -> Int { Singer.all.count(singer => @steps(singer) != 0) }

// Counts through the tunings as four digits in base 11, with a digit for each singer.
pub fn all_tunings() -> List<Tuning> {
  claim every tuning: Tuning { result.has(tuning) }

  tunings = List.filled_by(11 * 11 * 11 * 11, number => Tuning {
    bass: number / 1331 % 11 - max_error,
    baritone: number / 121 % 11 - max_error,
    lead: number / 11 % 11 - max_error,
    tenor: number % 11 - max_error,
  })

  prove every tuning: Tuning { tunings[number_of(tuning)] == tuning }
  tunings
}

spec fn number_of(tuning: Tuning) -> Int {
  1331 * (tuning.bass + 5) + 121 * (tuning.baritone + 5) + 11 * (tuning.lead + 5) + tuning.tenor + 5
}

pub fn hertz(pitch: Int) -> F64 { F64(pitch) / F64(breath_seconds) }

expect all_steps.size == 2 * max_error + 1
expect hertz(1760) == 440.0
expect Tuning { bass: -2, tenor: 5 }.off_count() == 2
