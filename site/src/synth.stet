// Turns a list of sine tones into samples.
import math { tau }
import ./tuning { breath_seconds, hertz }

pub const sample_rate = 24_000

// A tone that scoops holds its first pitch until `scoop_start`, and arrives at `scoop_end`.
pub const scoop_start = 1.4
pub const scoop_end = 2.4

const headroom = 0.8
const quick_fade_seconds = 0.06

// The tone begins `scoop` steps away from `pitch`. A negative level turns its wave upside down.
pub data Tone { pitch: Int, level: F64, scoop: Int = 0 }

pub data Sound {
  tones: List<Tone>,
  seconds: Int = breath_seconds,
  fade_seconds: F64 = quick_fade_seconds,
  has_echo: Bool = false,
}

pub fn Sound.samples(self) -> List<F32> {
  // The samples can't clip, even if every tone peaks at once.
  gain = headroom / @tones.sum(tone => tone.level.abs())
  List.filled_by(@seconds * sample_rate, index => {
    time = F64(index) / F64(sample_rate)
    F32(gain * @fade(time) * @wave(time))
  })
}

fn Sound.wave(self, time: F64) -> F64 {
  remaining = scoop_remaining(time)
  var total = 0.0
  for tone in @tones {
    cycles = hertz(tone.pitch) * time - hertz(tone.scoop) * remaining
    total += tone.level * (tau * cycles).sin()
  }

  total
}

// A sound that started or stopped at full volume would click.
fn Sound.fade(self, time: F64) -> F64 {
  min(time / quick_fade_seconds, (F64(@seconds) - time) / @fade_seconds).clamp(0.0, 1.0)
}

// How many seconds' worth of a full scoop are still to come. Counting back from the end leaves all
// the tones in phase when they arrive, so overtones that coincide add up, and the chord rings.
fn scoop_remaining(time: F64) -> F64 {
  length = scoop_end - scoop_start
  left = (scoop_end - time).clamp(0.0, length)
  max(scoop_start - time, 0.0) + left * left / (2.0 * length)
}
