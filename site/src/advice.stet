// What the page says to guide the player. It's drawn only from clues that they've heard.
import ./deduction { Clue }
import ./pulses { Pipe, singers_on }
import ./shows { Show }
import ./tuning { Octave, Singer, Tuning }
import ./words

pub table briefing(show: Show) -> Str {
  :bad_apple      => "One singer is off. Each pulse is a step between him and the pipe."
  :double_trouble => "Two singers are off, and two sing too low for the pipe to reach."
  :hide_and_seek  => "Three singers are off, and the Lead is hiding in the Bass's overtone."
  :close_shave    => "All four are off, and the Bass and the Baritone can't be heard apart."
  :last_chord     => "All four are off, the pipe has only two notes, and nobody sings alone."
}

pub fn tip(show: Show, clues: [Clue], possible: [Tuning]) -> Text {
  match show {
    :bad_apple => coaching(clues, possible)
    :double_trouble =>
      "Catch the low voices by their overtones. At ×2, a singer who's 3 flat sounds 6 flat."
    :hide_and_seek => "Two voices make two throbs, and nothing says whose is whose. Pin down the Bass by himself first."
    :close_shave => "Ask which throb could have been tripled, and which doubled. A bent pipe adds or takes away one pulse."
    :last_chord => "A bend helps to sort the voices. Against a bent pipe, a doubled error always gives an odd count."
  }
}

// Talks the player through the first show, in which one singer is off and each has his own note.
fn coaching(clues: [Clue], possible: [Tuning]) -> Text {
  latest = clues.last()
    else return "Pick a singer's note and blow. If he's off, you'll see and hear a throb."
  if possible.size == 1 { return settled }
  if clues.size == Show.bad_apple.breaths { return out_of_breath }
  tested = singers_on(:bad_apple, latest.pipe.note)[0]
  suspects = Singer.all.filter(singer => possible.any(errors => errors.steps(singer) != 0))
  if not suspects.has(tested) {
    names = suspects.map(singer => "the {singer.label}")
    return "The {tested.label} is in tune. Try {words.list(names, "or")}."
  }

  if suspects.size > 1 {
    return "A bent pipe throbs even against a singer who's in tune. Try that note true."
  }

  "It's the {tested.label}! But sharp and flat throb alike. Bend the pipe another way and blow "
    + "again: fewer pulses means that you've moved toward him."
}

pub const settled: Text =
  "You have all the clues you need. Count the pulses, mark who's off, and sing."

pub const out_of_breath: Text = "You're out of breath, so mark your best guess and sing."

pub fn suggestion(show: Show, octave: Octave, pipe: Pipe) -> Text {
  "Try the pipe at {words.setting(show, octave, pipe)}. That should tell you the most."
}
