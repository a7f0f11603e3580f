// What's on stage. It's decided here, and the sign and the barbers only draw it.
import ./game
import ./playback
import ./pulses { Pipe }
import ./round { Round }
import ./synth { Sound }

pub data Breath { pipe: Pipe, sound: Sound }

pub type Sign = welcome | chord | blend(Breath) | performance(sung: Round, is_sliding: Bool)

pub type Pose = resting | humming(Breath) | singing | ringing | sour(Round)

data Scene { sign: Sign, pose: Pose }

pub live sign = @current.sign
pub live pose = @current.pose

live current = match playback.cue {
  some(:chord) => Scene { sign: :chord, pose: :singing }

  // The sign has this breath on it, unless another tab has sung the take since it began.
  some(:breath(pipe)) => Scene { sign: @between_sounds.sign, pose: :humming(breath_at(pipe)) }
  some(:take) => performance(game.round, playback.is_sliding)

  // The perfect chord takes the place of the player's own only while it sounds.
  some(:encore) => performance(game.round.perfected(), playback.is_sliding)
  some(:example) | none => @between_sounds
}

live between_sounds = if game.latest_breath is some(pipe) {
  Scene { sign: :blend(breath_at(pipe)), pose: :resting }
} else if game.round.is_sung {
  performance(game.round, false)
} else {
  Scene { sign: :welcome, pose: :resting }
}

fn breath_at(pipe: Pipe) -> Breath { Breath { pipe, sound: game.sound_of(pipe) } }

fn performance(sung: Round, is_sliding: Bool) -> Scene {
  Scene {
    sign: :performance(sung, is_sliding),
    pose: if is_sliding { :singing } else if sung.rings() { :ringing } else { :sour(sung) },
  }
}
