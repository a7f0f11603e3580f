// The five shows of the evening. Each has its own chord, and its own notes on the pitch pipe.
//
// A note is a whole multiple of the chord's fundamental, as it is in just intonation. That's why
// the overtones of a chord that's in tune land exactly on each other.
import ./tuning { Octave, Singer }

// The fundamental is in tuning steps. `off_count` is how many of the singers are off.
pub table Show   | title: Str       | fundamental: Int | off_count: Int | breaths: Int {
  bad_apple      | "One Bad Apple"  | 196              | 1              | 6
  double_trouble | "Double Trouble" | 233              | 2              | 7
  hide_and_seek  | "Hide and Seek"  | 349              | 3              | 8
  close_shave    | "A Close Shave"  | 156              | 4              | 7
  last_chord     | "The Last Chord" | 294              | 4              | 5
}

pub fn Show.fundamental_in(self, octave: Octave) -> Int {
  match octave {
    :usual => @fundamental
    :up => 2 * @fundamental
  }
}

// The note that a singer is meant to hold.
pub fn Show.note_of(self, singer: Singer) -> Int {
  claim result >= 2

  voicing = match self {
    :bad_apple => [4, 5, 6, 7]
    :double_trouble => [3, 4, 5, 7]
    :hide_and_seek => [2, 3, 4, 5]
    :close_shave => [4, 6, 7, 10]
    :last_chord => [2, 3, 4, 6]
  }

  voicing[Int(singer)]
}

pub fn Show.pipe_notes(self) -> List<Int> {
  match self {
    :bad_apple => [4, 5, 6, 7]
    :double_trouble => [5, 6, 7, 8]
    :hide_and_seek => [2, 3, 4, 5]
    :close_shave => [7, 10, 12]
    :last_chord => [4, 6]
  }
}

pub fn Show.number(self) -> Int { Int(self) + 1 }

pub fn Show.next(self) -> Show? { Show.all.get(Int(self) + 1) }

expect Show.bad_apple.next() == some(Show.double_trouble) and Show.last_chord.next() is none
