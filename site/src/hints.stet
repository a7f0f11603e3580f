// What the clues so far leave open, for the help that the player can ask for.
import ./advice
import ./deduction { best_pipe, possibilities }
import ./game
import ./playback
import ./preferences
import ./pulses { Pipe }

// A hint is put into words as it's shown, since its note's name may change meanwhile.
type Hint = settled | out_of_breath | suggestion(Pipe)

// A breath isn't taken into account until it has been heard to its end.
live heard_clues = if game.is_first_hearing and playback.blown is some(sounding) {
  game.round.clues.filter(clue => clue.pipe != sounding)
} else {
  game.round.clues
}

live show = game.round.show
pub live possible = possibilities(@show, @heard_clues)
pub live is_listening = @heard_clues.size < game.round.clues.size

var hint: Hint? = none

pub live tip = match @hint {
  none => advice.tip(@show, @heard_clues, @possible)
  some(:settled) => advice.settled
  some(:out_of_breath) => advice.out_of_breath
  some(:suggestion(pipe)) => advice.suggestion(@show, preferences.octave, pipe)
}

// A hint is about one moment in one round.
task forget_hint {
  restart on game.round.clues, game.round.errors, @show

  @hint = none
}

pub fn ask() {
  pipe = best_pipe(@show, @possible) else {
    @hint = :settled
    return
  }

  if game.round.can_blow(pipe) {
    game.choose_note(pipe.note)
    game.bend_pipe(pipe.bend)
    @hint = :suggestion(pipe)
  } else {
    @hint = :out_of_breath
  }
}
