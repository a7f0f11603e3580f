// How loud a throb is at each moment of a breath, from 0 to 1. This is what the page draws.
// `progress` is how far through the breath that moment is, also from 0 to 1.
import math { pi, tau }
import ./pulses { max_pulses }
import ./synth { Sound }

// One singer against the pipe.
pub fn of_throb(pulse_count: Int, progress: F64) -> F64 {
  if pulse_count == 0 { 1.0 } else { (pi * F64(pulse_count) * progress).sin().abs() }
}

// All of a breath's tones that are near the pipe's, as an ear hears them together.
pub fn of_blend(breath: Sound, progress: F64) -> F64 {
  // It's proved of sounds.breath that its first tone is the pipe.
  reference = breath.tones[0].pitch
  var across = 0.0, up = 0.0, most = 0.0
  for tone in breath.tones {
    distance = tone.pitch - reference
    if distance.abs() > max_pulses { continue }
    angle = tau * F64(distance) * progress
    across += tone.level * angle.cos()
    up += tone.level * angle.sin()
    most += tone.level.abs()
  }

  across.hypot(up) / most
}
