import ./game { Game }
import ./sky { Nudge }
import ./solver { solve }

// `nudges_left` counts this move's nudge too.
pub type Hint = play(move: Nudge?, nudges_left: Int) | go_back(turn: Size)

// The next move of the best way on. If `budget` more nudges wouldn't be enough, it's the latest
// turn from which they would.
pub fn hint_for(game: Game, budget: Int) -> Hint? {
  if solve(game, budget) is some(solved) {
    move = try solved.moves.get(game.turn())
    return :play(move, solved.nudge_count() - game.nudge_count())
  }

  var earlier = copy game
  for turn in reverse 0..game.turn() {
    earlier.rewind(turn)
    if solve(earlier, budget) is not none { return :go_back(turn) }
  }

  none
}
