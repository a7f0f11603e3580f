// One attempt at a show: the breaths that are spent, the corrections, and the verdict.
import ./deduction { Clue }
import ./pulses { Pipe, reading }
import ./shows { Show }
import ./tuning { Octave, Singer, Steps, Tuning }

pub type Round {
  pub readonly show: Show,
  pub readonly errors: Tuning,
  pub readonly clues: List<Clue> = [],
  pub readonly corrections: Tuning = Tuning {},
  pub readonly is_sung: Bool = false,
}
  claim @errors.off_count() == @show.off_count
  claim @clues.size <= @show.breaths
  // Every clue stays true of the singers, and came from a note that's on the pipe.
  claim every clue in @clues { clue.counts == reading(@show, @errors, clue.pipe) }
  claim every clue in @clues { @show.pipe_notes().has(clue.pipe.note) }
  // No breath is paid for twice.
  claim every later in 0..@clues.size {
    every earlier in 0..later { @clues[earlier].pipe != @clues[later].pipe }
  }
  claim every method { @follows(old self) }

// Whatever the player does, the errors stay, no breath is given back, and singing is final.
pub spec fn Round.follows(self, earlier: Round) -> Bool {
  @show == earlier.show
    and @errors == earlier.errors
    and @clues.size >= earlier.clues.size
    and @clues[..earlier.clues.size] == earlier.clues
    and if earlier.is_sung { self == earlier }
}

pub fn Round.new(show: Show, errors: Tuning) -> Round {
  proved require errors.off_count() == show.off_count
  claim result.show == show and result.errors == errors and result.clues.is_empty()
  claim result.corrections == Tuning {} and not result.is_sung

  Round { show, errors }
}

pub fn Round.breaths_left(self) -> Int { @show.breaths - @clues.size }

pub fn Round.has_tried(self, pipe: Pipe) -> Bool { @clues.any(clue => clue.pipe == pipe) }

// A setting that's been tried has nothing new to tell, so it's free to hear again.
pub fn Round.can_blow(self, pipe: Pipe) -> Bool {
  @has_tried(pipe) or (not @is_sung and @breaths_left() > 0 and @show.pipe_notes().has(pipe.note))
}

// Returns false if the pipe can't be blown.
pub fn Round.blow(edit self, pipe: Pipe) -> Bool {
  claim result == (old self).can_blow(pipe) and result == @has_tried(pipe)

  // A player with a breath left is never refused a note that's on the pipe.
  claim if not @is_sung and old @clues.size < @show.breaths and @show.pipe_notes().has(pipe.note) {
    any clue in @clues { clue.pipe == pipe }
  }

  claim @show == old @show and @errors == old @errors
  claim @corrections == old @corrections and @is_sung == old @is_sung
  claim if result and not (old self).has_tried(pipe) {
    @clues.size == old @clues.size + 1
      and @clues[..old @clues.size] == old @clues
      and @clues[old @clues.size].pipe == pipe
  } else {
    @clues == old @clues
  }

  if not @can_blow(pipe) { return false }
  if not @has_tried(pipe) {
    @clues.push(Clue { pipe, counts: reading(@show, @errors, pipe) })
  }

  true
}

// The singers don't act on a correction until they sing, and by then it's final.
pub fn Round.correct(edit self, singer: Singer, steps: Steps) {
  claim @show == old @show and @errors == old @errors
  claim @clues == old @clues and @is_sung == old @is_sung
  claim every other: Singer {
    @corrections.steps(other)
      == if other == singer and not @is_sung { steps } else { (old @corrections).steps(other) }
  }

  if not @is_sung { @corrections.set(singer, steps) }
}

pub fn Round.sing(edit self) {
  claim @is_sung and @corrections == old @corrections
  claim @show == old @show and @errors == old @errors and @clues == old @clues

  @is_sung = true
}

// The errors that the player has marked, which are those that their corrections would undo.
pub fn Round.marks(self) -> Tuning {
  claim every singer: Singer { result.steps(singer) == -@corrections.steps(singer) }

  opposite(@corrections)
}

// How far off a singer still is, once he has followed his correction.
pub fn Round.miss(self, singer: Singer) -> Int {
  @errors.steps(singer) + @corrections.steps(singer)
}

pub fn Round.rings(self) -> Bool {
  claim result == (@corrections == opposite(@errors))

  // No chord is said to ring while someone is off his note, or to be sour while nobody is.
  claim every octave: Octave {
    result == every singer: Singer {
      error = @errors.steps(singer) + @corrections.steps(singer)
      pulses.sung_pitch(@show, octave, singer, error, 1)
        == (if octave == :up { 2 } else { 1 }) * @show.fundamental * @show.note_of(singer)
    }
  }

  Singer.all.all(singer => @miss(singer) == 0)
}

// The same round, as it would have gone with the right answer.
pub fn Round.perfected(self) -> Round {
  claim result.rings() and result.show == @show and result.errors == @errors

  Round { ..self, corrections: opposite(@errors) }
}

fn opposite(steps: Tuning) -> Tuning {
  Tuning { bass: -steps.bass, baritone: -steps.baritone, lead: -steps.lead, tenor: -steps.tenor }
}

// Help that crosses off marks never crosses off a right one, whichever breaths have been heard.
pub proof fn the_truth_stays_possible(round: Round, heard: [Clue], singer: Singer) {
  require every clue in heard { round.clues.has(clue) }
  claim deduction.could_be(
    deduction.possibilities(round.show, heard),
    singer,
    round.errors.steps(singer),
  )
}
