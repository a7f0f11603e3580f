// What the page says to guide the player. It's drawn only from clues that they've heard.
import ./deduction { Clue }
import ./pulses { Pipe, singers_on }
import ./shows { Show }
import ./tuning { Singer, Tuning }
import ./words

pub table briefing(show: Show) -> Str {
  :bad_apple      => "One singer is off. He throbs against the pipe once a breath for each step between them."
  :double_trouble => "Two singers are off. The pipe can't go low enough for the Bass and the Baritone, so catch their overtones, where ×2 doubles an error before the pipe hears it."
  :hide_and_seek  => "Three singers are off. The Lead's note is also an overtone of the Bass, so there you get two throbs, and nothing says whose is whose."
  :close_shave    => "All four are off, and the Bass and the Baritone meet only in each other's overtones. Ask which throb could have been tripled, and which doubled."
  :last_chord     => "All four are off, the pipe is down to two notes, and nobody sings alone. Make every breath count."
}

// Talks the player through the first show, in which one singer is off and each has his own note.
pub fn coaching(clues: [Clue], possible: [Tuning]) -> Text {
  latest = clues.last()
    else return "Pick a singer's note and blow. If he's off, you'll see and hear a throb."
  if possible.size == 1 { return settled }
  if clues.size == Show.bad_apple.breaths { return out_of_breath }
  tested = singers_on(:bad_apple, latest.pipe.note)[0]
  suspects = Singer.all.filter(singer => possible.any(errors => errors.steps(singer) != 0))
  if not suspects.has(tested) {
    names = suspects.map(singer => "the {singer.label}")
    return "The {tested.label} is in tune. Try {words.list(names, "or")}."
  }

  if suspects.size > 1 {
    return "A bent pipe throbs even against a singer who's in tune. Try that note true."
  }

  "It's the {tested.label}! But sharp and flat throb alike. Bend the pipe another way and blow "
    + "again: fewer pulses means that you've moved toward him."
}

pub const settled: Text =
  "You have all the clues you need. Count the pulses, mark who's off, and sing."

pub const out_of_breath: Text = "You're out of breath, so mark your best guess and sing."

pub fn suggestion(show: Show, pipe: Pipe) -> Text {
  "The pipe is now set to {words.pipe(show, pipe)}, which should tell you the most."
}
