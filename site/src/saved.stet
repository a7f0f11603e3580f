// What the browser keeps between visits.
import json { Json }
import ./deal { deal }
import ./pulses { Pipe }
import ./round { Round }
import ./shows { Show }
import ./tuning { Singer, Tuning }

// A round is kept as the player's moves. Playing them again means that nothing in storage can
// produce a round that the rules wouldn't allow.
pub data Moves {
  seed: Int,
  blown: List<Pipe> = [],
  corrections: Tuning = Tuning {},
  is_sung: Bool = false,
}

pub Moves is Json

pub fn Moves.of(seed: Int, round: Round) -> Moves {
  blown = round.clues.map(clue => clue.pipe)
  Moves { seed, blown, corrections: round.corrections, is_sung: round.is_sung }
}

pub fn Moves.replay(self, show: Show) -> Round {
  var round = Round(show, deal(show, @seed))
  for pipe in @blown { _ = round.blow(pipe) }
  for singer in Singer.all { round.correct(singer, @corrections.steps(singer)) }
  if @is_sung { round.sing() }
  round
}

// Both maps are keyed by a show's name.
pub data Evening {
  current: Show = :bad_apple,
  rounds: Map<Text, Moves> = Map(),
  fewest_breaths: Map<Text, Int> = Map(),
}

pub Evening is Json

pub fn Evening.record(edit self, seed: Int, round: Round) {
  @current = round.show
  @rounds[round.show.name] = Moves.of(seed, round)
  if round.is_sung and round.rings() {
    edit fewest = @fewest_breaths.get_or_insert(round.show.name, round.clues.size)
    fewest = min(fewest, round.clues.size)
  }
}
