// A game is a puzzle and the moves made so far. Everything else is worked out from those.
import ./dust { total_grains }
import ./puzzle { Puzzle }
import ./sky { Nudge, Sky }

// A move is one month. It has a nudge, or none if the player waited.
pub type Game { pub readonly puzzle: Puzzle, pub readonly moves: List<Nudge?> }

pub type Outcome = playing | won | missed(night: Int)

pub fn Game.new(take puzzle: Puzzle) -> Game { Game { puzzle, moves: [] } }

pub fn Game.turn(self) -> Size { @moves.size }

pub fn Game.nudge_count(self) -> Int { @moves.count(move => move is not none) }

// The sky on any turn. For one that's still to come, it's the forecast if nothing more is nudged.
pub fn Game.sky_on(self, turn: Size) -> Sky {
  claim total_grains(result.dust) == total_grains(@puzzle.start.dust)
  claim Int(result.month) == (Int(@puzzle.start.month) + turn) % 12

  var sky = @puzzle.start
  for done in 0..turn {
    sky = sky.after(if done < @moves.size { @moves[done] } else { none })
  }

  sky
}

pub fn Game.sky(self) -> Sky { @sky_on(@turn()) }

pub fn Game.outcome(self) -> Outcome {
  claim (result == :won) == every night in @puzzle.nights {
    night.turn <= @turn() and @sky_on(night.turn).shower() >= night.grains
  }

  claim (result is :missed(_)) == any night in @puzzle.nights {
    night.turn <= @turn() and @sky_on(night.turn).shower() < night.grains
  }

  for index, night in @puzzle.nights {
    if night.turn > @turn() { return :playing }
    if @sky_on(night.turn).shower() < night.grains { return :missed(index) }
  }

  :won
}

// Returns false, and changes nothing, if the game is over or the nudge can't be made.
pub fn Game.play(edit self, move: Nudge?) -> Bool {
  spec is_legal = if move is some(nudge) { (old self).sky().allows(nudge) }
  claim result == ((old self).outcome() == :playing and is_legal)
  claim @moves == (if result { old @moves + [move] } else { old @moves })
  claim identical(@puzzle, old @puzzle)

  if @outcome() != :playing { return false }
  if move is some(nudge) and not @sky().allows(nudge) { return false }
  @moves.push(move)
  true
}

// Takes back every move that was made from `turn` on.
pub fn Game.rewind(edit self, turn: Size) { @moves.truncate(turn) }
