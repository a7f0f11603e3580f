// How the page puts pitches and pulses into words.
import ./deduction { Clue }
import ./hindsight { Slip }
import ./pulses { Bend, Pipe, harmonic_on, pipe_pitch, singers_on }
import ./round { Round }
import ./shows { Show }
import ./tuning { Octave, Singer, hertz }
import ./working { Finding }

const note_names: List<Text> = ["C", "D♭", "D", "E♭", "E", "F", "G♭", "G", "A♭", "A", "B♭", "B"]

// The name of the nearest key on a piano, such as G3.
pub fn note_name(show: Show, octave: Octave, note: Int) -> Text {
  semitones_above_a4 = (12.0 * (hertz(show.fundamental_in(octave) * note) / 440.0).log2()).round()
  semitones_above_c0 = 57 + semitones_above_a4.to_int_clamped()
  "{note_names[semitones_above_c0 % 12]}{semitones_above_c0 / 12}"
}

pub fn frequency(show: Show, octave: Octave, pipe: Pipe) -> Text {
  "{hertz(pipe_pitch(show, octave, pipe)).to_fixed(2)} Hz"
}

pub fn error(steps: Int) -> Text {
  if steps < 0 { "{-steps} flat" } else if steps > 0 { "{steps} sharp" } else { "in tune" }
}

// An error as it's written on a ruler, such as ♭2.
pub fn glyph(steps: Int) -> Text {
  if steps < 0 { "♭{-steps}" } else if steps > 0 { "♯{steps}" } else { "0" }
}

pub fn correction(steps: Int) -> Text {
  if steps < 0 { "down {-steps}" } else if steps > 0 { "up {steps}" } else { "hold it" }
}

pub fn bend(steps: Bend) -> Text {
  if steps == 0 { "true" } else { error(steps) }
}

// A setting of the pipe, such as "D4, 1 flat".
pub fn setting(show: Show, octave: Octave, pipe: Pipe) -> Text {
  "{note_name(show, octave, pipe.note)}, {bend(pipe.bend)}"
}

// In a list, or in the middle of a sentence, the comma would be confusing.
fn setting_without_comma(show: Show, octave: Octave, pipe: Pipe) -> Text {
  "{note_name(show, octave, pipe.note)} {bend(pipe.bend)}"
}

fn tally(counts: [Int]) -> Text {
  noun = if counts == [1] { "pulse" } else { "pulses" }
  "{list(counts.map(count => "{count}"), "and")} {noun}"
}

// A singer, and which of his harmonics is on this note if it's an overtone.
pub fn voice(show: Show, singer: Singer, note: Int) -> Text {
  match harmonic_on(show, singer, note) {
    some(harmonic) if harmonic > 1 => "{singer.label} ×{harmonic}"
    else => singer.label
  }
}

// What one breath says by itself, without the help of any other.
pub fn meaning(show: Show, clue: Clue) -> Text {
  options = singers_on(show, clue.pipe.note).map(singer => {
    errors = deduction.errors_that_explain(show, singer, clue).map(error)
    "{singer.label} is {list(errors, "or")}."
  })

  "{tally(clue.counts)}. {options.join(" ")}"
}

pub fn grounds(show: Show) -> Text {
  "Going by what you've heard, with {show.off_count.with_noun("singer", "singers")} off:"
}

// What the check says of one singer. Marks that are ruled out for the same reason share a sentence.
pub fn finding(show: Show, octave: Octave, found: Finding) -> List<Text> {
  name = found.singer.label
  var by_reason = Map<Text, List<Text>>()
  for wrong in found.impossible {
    by_reason.get_or_insert(reason(show, octave, wrong.breaths), []).push(error(wrong.error))
  }

  var sentences = List<Text>()
  for why, errors in by_reason {
    sentences.push("The {name} can't be {list(errors, "or")}: {why}.")
  }

  if found.is_missing_a_mark {
    sentences.push("At least one possible mark for the {name} isn't pencilled in.")
  }

  if sentences.is_empty() { ["Your working for the {name} is right."] } else { sentences }
}

fn reason(show: Show, octave: Octave, breaths: [Clue]) -> Text {
  names = list(breaths.map(clue => setting_without_comma(show, octave, clue.pipe)), "and")
  match breaths.size {
    0 => "all four are off"
    1 => "{names} alone rules that out"
    else => "{names} together rule that out"
  }
}

pub fn summary(round: Round) -> Text {
  if round.rings() {
    return "All four voices lock, and it took you {round.clues.size.with_noun("breath", "breaths")}."
  }

  still_off = Singer.all.count(singer => round.miss(singer) != 0)
  "{still_off.with_noun("singer is", "singers are")} off pitch."
}

pub fn outcome(round: Round, singer: Singer) -> Text {
  before = "{singer.label} was {error(round.errors.steps(singer))}"
  if round.corrections.steps(singer) == 0 { return "{before}, and still is." }
  "{before}, went {correction(round.corrections.steps(singer))}, and is {error(round.miss(singer))}."
}

pub fn looking_back(show: Show, octave: Octave, slip: Slip) -> Text {
  match slip {
    :against_a_breath(found) => "At {setting_without_comma(show, octave, found.pipe)} "
      + "your marks would have given {tally(found.marked)}, but you heard {tally(found.real)}."
    :wrong_number_off(count) => "Your marks have {count.with_noun("singer", "singers")} off, "
      + "and this show has {show.off_count}."
    :never_tried(found) => "Your marks fit every breath, but "
      + "{setting_without_comma(show, octave, found.pipe)} would have told them from the truth: "
      + "{tally(found.marked)} for your marks, and {tally(found.real)} for the real quartet."
  }
}

// Joins phrases as in "this, that or the other".
pub fn list(phrases: [Text], conjunction: Str) -> Text {
  last = phrases.last() else return ""
  if phrases.size == 1 { return last }
  "{phrases[..phrases.size - 1].join(", ")} {conjunction} {last}"
}

expect [4, 5, 6, 7].map(note => note_name(:bad_apple, :usual, note)) == ["G3", "B3", "D4", "F4"]
expect [7, 10, 12].map(note => note_name(:close_shave, :usual, note)) == ["D♭4", "G4", "B♭4"]
expect [7, 10, 12].map(note => note_name(:close_shave, :up, note)) == ["D♭5", "G5", "B♭5"]
