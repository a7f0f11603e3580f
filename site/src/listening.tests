// Measures samples as an instrument would, knowing nothing of how they were made.
import math { tau }
import ./synth { sample_rate }

// The amplitude of one frequency, over a stretch of time around `middle`.
pub fn amplitude(samples: [F32], hertz: F64, middle: F64, seconds: F64) -> F64 {
  rate = F64(sample_rate)
  first = ((middle - seconds / 2.0) * rate).round().to_int_clamped()
  count = (seconds * rate).round().to_int_clamped()
  var across = 0.0, up = 0.0
  for index in 0..count {
    hann_window = 1.0 - (tau * F64(index) / F64(count)).cos()
    angle = tau * hertz * F64(index) / rate
    across += hann_window * F64(samples[first + index]) * angle.cos()
    up += hann_window * F64(samples[first + index]) * angle.sin()
  }

  2.0 * across.hypot(up) / F64(count)
}

// How loud a breath is near one frequency at this point in it, where 1 is as loud as it could be.
// The pipe and the singers who meet it have a level of 2 between them.
pub fn loudness(sound: synth.Sound, samples: [F32], hertz: F64, progress: F64) -> F64 {
  loudest = 0.8 * 2.0 / sound.tones.sum(tone => tone.level.abs())
  amplitude(samples, hertz, 4.0 * progress, 0.06) / loudest
}
