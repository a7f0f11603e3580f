import ./deal { deal }
import ./deduction { pipe_settings }
import ./listening { amplitude }
import ./loudness
import ./pulses { max_pulses, reading }

test "the drawn loudness follows the samples, for every setting of every pipe" {
  set_time_limit(120s)
  octave = each(Octave.usual, Octave.up)
  for show in Show.all {
    for seed, pipe in pipe_settings(show) {
      errors = deal(show, seed)
      sound = breath(show, octave, errors, pipe)
      samples = sound.samples()
      counts = reading(show, errors, pipe)
      reference = pipe_pitch(show, octave, pipe)
      for moment in 3..=97 {
        progress = F64(moment) / 101.0
        heard = listening.loudness(sound, samples, hertz(reference), progress)
        expect heard.is_near(loudness.of_blend(sound, progress), 0.03)
        if counts is [count] {
          expect heard.is_near(loudness.of_throb(count, progress), 0.03)
        }
      }
    }
  }
}

test "the tones near the pipe are as far from it as the reading says" (
  show: Show,
  octave: Octave,
  errors: Tuning,
) {
  for pipe in pipe_settings(show) {
    reference = pipe_pitch(show, octave, pipe)
    distances = breath(show, octave, errors, pipe).tones.map(tone => (tone.pitch - reference).abs())
    near = distances.filter(distance => distance <= max_pulses).sorted()

    // The first is the pipe itself.
    expect near == [0] + reading(show, errors, pipe)
  }
}

test "a lead who's five steps flat is sung at 292.75 Hz, and slides up to 294 Hz" {
  samples = performance(:bad_apple, :usual, Tuning { lead: -5 }, Tuning { lead: 5 }).samples()

  // His third harmonic is far enough from its true pitch to tell apart in a second.
  expect amplitude(samples, 878.25, 0.7, 1.0) > 20.0 * amplitude(samples, 882.0, 0.7, 1.0)
  expect [878.0, 878.5].all(
    beside => amplitude(samples, beside, 0.7, 1.0) < amplitude(samples, 878.25, 0.7, 1.0)
  )
  expect amplitude(samples, 294.0, 4.5, 4.0) > 100.0 * amplitude(samples, 292.75, 4.5, 4.0)
}

test "an octave up he's still five steps flat, at 586.75 Hz, and slides up to 588 Hz" {
  samples = performance(:bad_apple, :up, Tuning { lead: -5 }, Tuning { lead: 5 }).samples()

  // This is his third harmonic. If his error had doubled too, it would be at 1756.5 Hz.
  sour = amplitude(samples, 1760.25, 0.7, 1.0)
  expect [1756.5, 1764.0].all(other => sour > 20.0 * amplitude(samples, other, 0.7, 1.0))
  expect [1760.0, 1760.5].all(beside => amplitude(samples, beside, 0.7, 1.0) < sour)
  expect [294.0, 586.75].all(
    other => amplitude(samples, 588.0, 4.5, 4.0) > 100.0 * amplitude(samples, other, 4.5, 4.0)
  )
}

// A tone above half the sample rate would be heard as some other, lower one.
test "no overtone is too high for the samples, even from a sharp singer who's sent sharper" {
  sharp = Tuning { bass: 5, baritone: 5, lead: 5, tenor: 5 }
  for show in Show.all {
    tones = performance(show, :up, sharp, sharp).tones
    expect tones.all(tone => hertz(tone.pitch) < F64(synth.sample_rate) / 2.0)
  }
}

test "the bass and the lead share an overtone, which holds steady only once they're in tune" {
  (octave, overtone) = each((Octave.usual, 588.0), (Octave.up, 1176.0))
  errors = Tuning { lead: -2 }
  (low, high) = swing(performance(:bad_apple, octave, errors, Tuning { lead: 2 }), overtone)
  expect low > 0.99 * high

  (sour_low, sour_high) =
    swing(performance(:bad_apple, octave, errors, Tuning { lead: 1 }), overtone)
  expect sour_low < 0.3 * sour_high and high > 0.99 * sour_high
}

// The least and the most that a frequency sounds, after the singers have arrived.
fn swing(sound: Sound, frequency: F64) -> (F64, F64) {
  samples = sound.samples()
  levels = List.filled_by(60, i => amplitude(samples, frequency, 3.0 + F64(i) / 20.0, 0.1))
  (levels.min() else 0.0, levels.max() else 0.0)
}

test "no sound clips, or clicks at either end" {
  octave = each(Octave.usual, Octave.up)
  errors = Tuning { bass: 5, baritone: -1, lead: 2, tenor: -4 }
  for sound in [
    breath(:last_chord, octave, errors, Pipe { note: 6 }),
    chord(:last_chord, octave, errors),
    performance(:last_chord, octave, errors, Tuning { bass: -5, baritone: 1, lead: -2, tenor: 4 }),
  ] {
    samples = sound.samples()
    expect samples.all(sample => sample.abs() <= 0.8) and samples.any(sample => sample > 0.3)
    expect samples[0] == 0.0 and samples[samples.size - 1].abs() < 0.001
  }
}
