// Where the browser keeps what's been played. Every tab has the same slots.
import storage
import ./pencil { Candidate, PencilMarks }
import ./round { Round }
import ./saved { Evening }

pub const evening_key = "evening"
pub const pencil_key = "pencil marks"

pub live evening = storage.slot(evening_key, Evening())
pub live pencil_marks = storage.slot(pencil_key, PencilMarks())

// A tab that the browser had put to sleep may not have been told what the others saved.
pub fn read_again() {
  @evening.read_again()
  @pencil_marks.read_again()
}

// This also makes it the quartet that was played last.
pub fn save_round(seed: Int, round: Round) { @evening.change(it => it.record(seed, round)) }

pub fn save_pencil_mark(seed: Int, round: Round, mark: Candidate, is_pencilled: Bool) {
  @pencil_marks.change(it => it.set(seed, round, mark, is_pencilled))
}
