// The tones in each of the sounds that the page makes.
import ./pulses {
  Pipe, harmonic_count, harmonic_on, harmonics, pipe_pitch, pitches_of, singers_on, sung_pitch,
}
import ./shows { Show }
import ./synth { Sound, Tone }
import ./tuning { Octave, Singer, Tuning, hertz }

pub const performance_seconds = 8

// The quartet hums while the pipe is blown. The harmonics that meet the pipe are brought up to be
// as loud as it is between them, which makes the throb as deep as it can be.
pub fn breath(show: Show, octave: Octave, errors: Tuning, pipe: Pipe) -> Sound {
  // The first tone is the pipe, and the rest are the singers. Each holds its pitch throughout.
  claim result.tones.map(tone => tone.pitch)
    == [show.fundamental_in(octave) * pipe.note + pipe.bend]
      + pitches_of(show, octave, errors, Singer.all)
  claim result.seconds == 4 and every tone in result.tones { tone.scoop == 0 }

  reference = pipe_pitch(show, octave, pipe)
  share = 1.0 / F64(singers_on(show, pipe.note).size)
  var tones: List<Tone> = [Tone { pitch: reference, level: 1.0 }]
  for done, singer in Singer.all {
    invariant tones.map(tone => tone.pitch)
      == [reference] + pitches_of(show, octave, errors, Singer.all[..done])

    for harmonic in 1..=harmonic_count {
      pitch = sung_pitch(show, octave, singer, errors.steps(singer), harmonic)
      level = if harmonic_on(show, singer, pipe.note) != some(harmonic) {
        0.3 / F64(harmonic * harmonic)
      } else if pitch == reference {
        share
      } else {
        // He starts out opposite the pipe, so that the breath begins and ends between two pulses.
        -share
      }

      tones.push(Tone { pitch, level })
    }
  }

  Sound { tones }
}

// The brief's main rule. The counts that are drawn are the distances from the pipe's tone to all
// the other tones that are near it.
pub proof fn the_reading_is_what_sounds(show: Show, octave: Octave, errors: Tuning, pipe: Pipe) {
  require show.pipe_notes().has(pipe.note)
  claim {
    pitches = breath(show, octave, errors, pipe).tones.map(tone => tone.pitch)
    is_permutation(pulses.reading(show, errors, pipe), pulses.throbs(pitches[1..], pitches[0]))
  }
}

pub fn chord(show: Show, octave: Octave, errors: Tuning) -> Sound {
  claim result.tones.map(tone => tone.pitch) == pitches_of(show, octave, errors, Singer.all)
  claim every tone in result.tones { tone.scoop == 0 }

  Sound { tones: voices(show, octave, errors, Tuning {}), fade_seconds: 0.5 }
}

// A performance is the take or an encore. The singers begin on their sour chord, and slide to
// wherever their corrections send them.
pub fn performance(show: Show, octave: Octave, errors: Tuning, corrections: Tuning) -> Sound {
  // These are the pitches before the slide, and after it.
  claim result.tones.map(tone => tone.pitch + tone.scoop)
    == pitches_of(show, octave, errors, Singer.all)
  claim result.tones.map(tone => tone.pitch) == Singer.all.flat_map(singer => {
    harmonics(
      show.fundamental_in(octave) * show.note_of(singer)
        + errors.steps(singer)
        + corrections.steps(singer)
    )
  })

  tones = voices(show, octave, errors, corrections)
  Sound { tones, seconds: performance_seconds, fade_seconds: 1.2, has_echo: true }
}

fn voices(show: Show, octave: Octave, errors: Tuning, corrections: Tuning) -> List<Tone> {
  var tones = List<Tone>()
  for singer in Singer.all {
    error = errors.steps(singer)
    for harmonic in 1..=harmonic_count {
      first = sung_pitch(show, octave, singer, error, harmonic)
      pitch = sung_pitch(show, octave, singer, error + corrections.steps(singer), harmonic)
      tones.push(Tone { pitch, level: open_vowel(pitch) / F64(harmonic), scoop: first - pitch })
    }
  }

  tones
}

// A mouth that's singing "ah" favors the harmonics near these two frequencies.
fn open_vowel(pitch: Int) -> F64 {
  1.0 + 1.6 * resonance(pitch, 720.0) + 1.2 * resonance(pitch, 1150.0)
}

fn resonance(pitch: Int, center: F64) -> F64 {
  distance = (hertz(pitch) - center) / 180.0
  (-distance * distance).exp()
}
