// What the browser keeps between visits.
import json { Json }
import ./deal { deal }
import ./pencil { Candidate, PencilMarks }
import ./pulses { Pipe }
import ./round { Round }
import ./shows { Show }
import ./tuning { Singer, Tuning }

// A round is kept as the player's moves. Playing them again means that nothing in storage can
// produce a round that the rules wouldn't allow.
pub data Moves {
  seed: Int,
  blown: List<Pipe> = [],
  corrections: Tuning = Tuning {},
  is_sung: Bool = false,
}

pub Moves is Json

pub fn Moves.of(seed: Int, round: Round) -> Moves {
  blown = round.clues.map(clue => clue.pipe)
  Moves { seed, blown, corrections: round.corrections, is_sung: round.is_sung }
}

fn Moves.is_under_way(self, pencilled: [Candidate]) -> Bool {
  not @is_sung
    and (not @blown.is_empty() or @corrections.off_count() > 0 or not pencilled.is_empty())
}

pub fn Moves.replay(self, show: Show) -> Round {
  claim result.show == show and result.errors == deal(show, @seed)
  claim result.corrections == @corrections and result.is_sung == @is_sung
  claim if can_all_be_blown(show, @blown) { result.clues.map(clue => clue.pipe) == @blown }

  var round = Round(show, deal(show, @seed))
  @play_on(edit round)
  round
}

// Makes these moves in a round that may be under way, which takes back nothing that it has done.
pub fn Moves.play_on(self, edit round: Round) {
  spec is_exact = old round.clues.is_empty()
    and not old round.is_sung
    and can_all_be_blown(old round.show, @blown)
  claim round.follows(old round)
  claim if not old round.is_sung {
    round.corrections == @corrections and round.is_sung == @is_sung
  }

  claim if is_exact { round.clues.map(clue => clue.pipe) == @blown }

  for done, pipe in @blown {
    invariant round.follows(old round) and round.is_sung == old round.is_sung
    invariant if is_exact { round.clues.map(clue => clue.pipe) == @blown[..done] }

    _ = round.blow(pipe)
  }

  for singer in Singer.all { round.correct(singer, @corrections.steps(singer)) }
  if @is_sung { round.sing() }
}

spec fn can_all_be_blown(show: Show, pipes: [Pipe]) -> Bool {
  pipes.size <= show.breaths and every later in 0..pipes.size {
    show.pipe_notes().has(pipes[later].note)
      and every earlier in 0..later { pipes[earlier] != pipes[later] }
  }
}

// A reload, or a look at another show, gives back the very round that was saved.
pub proof fn a_saved_round_comes_back(seed: Int, round: Round) {
  require round.errors == deal(round.show, seed)
  claim if Moves.of(seed, round).replay(round.show) returns again { again == round }
}

// `rounds` has each show's latest quartet, and `earlier` has the rest, by show and seed, in the
// order that they were left. A key that's text is a show's name.
//
// One map would be simpler, but this is the form that's in players' browsers. The first version of
// the page saved only `rounds`, and `earlier` was added beside it so that those saves still open,
// and so that a tab with that version can still read these. Read a round by `moves`, which looks in
// both. Only `record`, which moves a round from one to the other, and `advance_to`, which has to
// visit them all, need to handle both as well.
pub type Evening {
  pub readonly current: Show = :bad_apple,
  pub readonly rounds: Map<Text, Moves> = Map(),
  earlier: Map<(Show, Int), Moves> = Map(),
  pub readonly fewest_breaths: Map<Text, Int> = Map(),
}
  // However far behind a tab is, nothing that it saves gives back a breath or changes a take.
  claim every method {
    every show: Show {
      every seed: Int { @moves(show, seed).follows((old self).moves(show, seed)) }
    }
  }

pub Evening is Json

spec fn Moves.follows(self, before: Moves) -> Bool {
  if before.is_sung {
    self == before
  } else {
    every pipe in before.blown { @blown.has(pipe) }
  }
}

pub fn Evening.new() -> Evening { Evening {} }

// All that the player has done with this quartet.
pub fn Evening.moves(self, show: Show, seed: Int) -> Moves {
  if @rounds.get(show.name) is some(latest) and latest.seed == seed { return latest }

  // An earlier round's seed is saved twice, and in text that's been edited the two may differ. The
  // key has to win, or `record` could save these moves as another quartet's.
  if @earlier.get((show, seed)) is some(moves) { Moves { ..moves, seed } } else { Moves { seed } }
}

// The seed of the show's round that was left unfinished longest ago, apart from the one in hand.
pub fn Evening.unfinished(self, show: Show, in_hand: Int, marks: PencilMarks) -> Int? {
  claim if result is some(seed) {
    seed != in_hand and @moves(show, seed).is_under_way(marks.of(show, seed))
  }

  for (its_show, seed), _ in @earlier {
    if its_show == show
        and seed != in_hand
        and @moves(show, seed).is_under_way(marks.of(show, seed)) {
      return seed
    }
  }

  none
}

pub fn Evening.record(edit self, seed: Int, round: Round) {
  spec name = round.show.name
  spec before = (old self).moves(round.show, seed)
  claim @current == round.show and @rounds.get(name) == @moves(round.show, seed)

  // A tab that's up to date has its round saved just as it is.
  claim if Moves.of(seed, round).follows(before) {
    @moves(round.show, seed) == Moves.of(seed, round)
  }

  // One that's behind still has its breaths and its take saved, unless that's a second take.
  claim if not before.is_sung {
    now = @moves(round.show, seed)
    now.is_sung == round.is_sung
      and now.corrections == round.corrections
      and every clue in round.clues { now.blown.has(clue.pipe) }
  }

  // Playing one quartet loses nothing that was done with any other.
  claim every show: Show {
    every other: Int {
      if show != round.show or other != seed {
        @moves(show, other) == (old self).moves(show, other)
      }
    }
  }

  // Only a first take that has rung sets a record. It counts the breaths of every tab, and a slower
  // one doesn't replace it.
  claim {
    spent = @moves(round.show, seed).blown.size
    @fewest_breaths.get(name)
      == if not before.is_sung and round.is_sung and round.rings() {
        some(min(spent, (old @fewest_breaths).get(name) else spent))
      } else {
        (old @fewest_breaths).get(name)
      }
  }

  claim every other: Text {
    if other != name {
      @rounds.get(other) == (old @rounds).get(other)
        and @fewest_breaths.get(other) == (old @fewest_breaths).get(other)
    }
  }

  saved = @moves(round.show, seed)
  moves = Moves.of(seed, round).on_top_of(saved)
  if @rounds.get(round.show.name) is some(latest) and latest.seed != seed {
    @earlier[(round.show, latest.seed)] = latest
    @earlier.retain((quartet, _) => quartet != (round.show, seed))
  }

  @current = round.show
  @rounds[round.show.name] = moves
  if not saved.is_sung and round.is_sung and round.rings() {
    edit fewest = @fewest_breaths.get_or_insert(round.show.name, moves.blown.size)
    fewest = min(fewest, moves.blown.size)
  }
}

// Becomes a later copy of this evening, unless that would give back a breath or change a take.
// Returns false if it would.
pub fn Evening.advance_to(edit self, later: Evening) -> Bool {
  claim result == every show: Show {
    every seed: Int {
      later.moves(show, seed).follows((old self).moves(show, seed))
    }
  }

  claim identical(self, if result { later } else { old self })

  is_later = @earlier.all(((show, seed), _) => later.has_kept(self, show, seed))
    and Show.all.all(show => {
      if @rounds.get(show.name) is some(latest) {
        later.has_kept(self, show, latest.seed)
      } else {
        true
      }
    })

  if is_later { self = later }
  is_later
}

fn Evening.has_kept(self, before: Evening, show: Show, seed: Int) -> Bool {
  (now, then) = (@moves(show, seed), before.moves(show, seed))
  if then.is_sung { now == then } else { then.blown.all(pipe => now.blown.has(pipe)) }
}

// Keeps whatever another tab has saved that these moves know nothing of.
fn Moves.on_top_of(self, saved: Moves) -> Moves {
  if saved.is_sung { return saved }
  Moves { ..self, blown: @blown + saved.blown.filter(pipe => not @blown.has(pipe)) }
}
