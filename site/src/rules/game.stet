// A game is a puzzle and the moves made so far. Everything else is worked out from those.
import ./dust { total_grains }
import ./puzzle { Night, Puzzle }
import ./sky { Nudge, Sky }

// A move is one month. It has a nudge, or none if the player waited.
pub type Game { pub readonly puzzle: Puzzle, pub readonly moves: List<Nudge?> }
  // Each nudge was one that its own month's sky allowed.
  claim every turn, move in @moves {
    if move is some(nudge) { replayed(@puzzle.start, @moves, turn).allows(nudge) }
  }
  claim @moves.size <= @puzzle.last_turn()

pub type Outcome = playing | won | missed(night: Int)

pub fn Game.new(take puzzle: Puzzle) -> Game {
  claim result.puzzle == puzzle and result.moves.is_empty()

  Game { puzzle, moves: [] }
}

pub fn Game.turn(self) -> Size { @moves.size }

pub fn Game.nudge_count(self) -> Int {
  // Each month costs one nudge, unless it was spent waiting.
  claim result == @moves.size - @moves.count(move => move is none)

  @moves.count(move => move is not none)
}

// Each sky is the one before it, after that month's move. Once the moves run out, it's a wait.
pub spec fn replayed(start: Sky, moves: [Nudge?], turn: Int) -> Sky {
  if turn <= 0 { return start }
  replayed(start, moves, turn - 1).after(if turn <= moves.size { moves[turn - 1] } else { none })
}

// The sky after that many of this game's moves, with waits once they run out. It knows of no plan,
// so for the months to come, ask the game that `Plan.forecast` gives.
pub fn Game.sky_on(self, turn: Size) -> Sky {
  claim never panics
  claim result == replayed(@puzzle.start, @moves, turn)
  claim result.giant.stop == (@puzzle.start.giant.stop + 2 * turn) % 30
  claim total_grains(result.dust) == total_grains(@puzzle.start.dust)
  claim Int(result.month) == (Int(@puzzle.start.month) + turn) % 12

  var sky = @puzzle.start
  for done in 0..turn {
    sky = sky.after(if done < @moves.size { @moves[done] } else { none })
  }

  sky
}

pub fn Game.sky(self) -> Sky {
  claim result == replayed(@puzzle.start, @moves, @moves.size)

  @sky_on(@turn())
}

spec fn Game.falls_short(self, night: Night) -> Bool {
  replayed(@puzzle.start, @moves, night.turn).grains_at_earth() < night.grains
}

pub fn Game.outcome(self) -> Outcome {
  claim never panics
  claim (result == :won)
    == every night in @puzzle.nights { night.turn <= @turn() and not @falls_short(night) }

  claim (result is :missed(_))
    == any night in @puzzle.nights { night.turn <= @turn() and @falls_short(night) }

  // The night that's named is the first to have come without its shower.
  claim if result is :missed(missed) {
    0 <= missed < 3 and every index in 0..=missed {
      night = @puzzle.nights[index]
      night.turn <= @turn() and @falls_short(night) == (index == missed)
    }
  }

  for index, night in @puzzle.nights {
    if night.turn > @turn() { return :playing }
    if @sky_on(night.turn).shower() < night.grains { return :missed(index) }
  }

  :won
}

// Some game wins the puzzle with just that many nudges, and none wins it with fewer.
pub spec fn is_par(puzzle: Puzzle, par: Int) -> Bool {
  can_be_matched = any game: Game {
    game.puzzle == puzzle and game.outcome() == :won and game.nudge_count() == par
  }

  can_be_matched and every game: Game {
    if game.puzzle == puzzle and game.outcome() == :won { game.nudge_count() >= par }
  }
}

// Returns false, and changes nothing, if the game is over or the nudge can't be made.
pub fn Game.play(edit self, move: Nudge?) -> Bool {
  spec is_legal = if move is some(nudge) { (old self).sky().allows(nudge) }
  claim result == ((old self).outcome() == :playing and is_legal)
  claim @moves == (if result { old @moves + [move] } else { old @moves })
  claim identical(@puzzle, old @puzzle)

  if @outcome() != :playing { return false }
  if move is some(nudge) and not @sky().allows(nudge) { return false }
  @moves.push(move)
  true
}

// Goes on a month in a forecast, which a missed night doesn't stop. A nudge that can't be made
// leaves the month a wait.
pub fn Game.imagine(edit self, planned: Nudge?) {
  require @turn() < @puzzle.last_turn()
  claim @moves == old @moves + [(old self).sky().move_for(planned)]
  claim identical(@puzzle, old @puzzle)

  @moves.push(@sky().move_for(planned))
}

// Takes back every move that was made from `turn` on.
pub fn Game.rewind(edit self, turn: Size) {
  claim @moves == (old @moves)[..min(turn, old @moves.size)]
  claim identical(@puzzle, old @puzzle)

  @moves.truncate(turn)
}

// Neither playing on nor going back changes a sky that has been seen.
pub proof fn the_past_stands(earlier: Game, later: Game, turn: Size) {
  require earlier.puzzle == later.puzzle and earlier.moves.is_prefix_of(later.moves)
  require turn <= earlier.turn()
  claim replayed(earlier.puzzle.start, earlier.moves, turn)
    == replayed(later.puzzle.start, later.moves, turn)
}

pub proof fn a_miss_is_final(earlier: Game, later: Game) {
  require earlier.puzzle == later.puzzle and earlier.moves.is_prefix_of(later.moves)
  claim if earlier.outcome() is :missed(_) { later.outcome() != :won }

  if earlier.outcome() is :missed(night) {
    the_past_stands(earlier, later, earlier.puzzle.nights[night].turn)
  }
}
