import ./game { Game }
import ./sky { Nudge }
import ./solver { cannot_win, solve, wins_from }

// `nudges_left` counts this move's nudge too.
pub type Hint = play(move: Nudge?, nudges_left: Int) | go_back(turn: Size)

// The next move of the best way on. If `budget` more nudges wouldn't be enough, it's the latest
// turn from which they would.
pub fn hint_for(game: Game, budget: Int) -> Hint? {
  claim if result is some(:play(move, nudges_left)) {
    nudges_left <= budget
      and leads_to_a_win(game, move, nudges_left)
      and cannot_win(game, nudges_left - 1)
  }

  claim if result is some(:go_back(turn)) {
    turn < game.turn()
      and could_win_on(game, turn, budget)
      and is_lost_since(game, turn + 1, budget)
  }

  // A player is never left without a hint while there's a way to win.
  claim if result is none { game.outcome() == :won or is_lost_since(game, 0, budget) }

  if solve(game, budget) is some(solved) {
    move = try solved.moves.get(game.turn())
    return :play(move, solved.nudge_count() - game.nudge_count())
  }

  var earlier = copy game
  for turn in reverse 0..game.turn() {
    invariant is_rewound(game, earlier) and earlier.turn() == turn

    // Each later turn has been tried in vain, so the first that works is the latest.
    invariant is_lost_since(game, turn, budget)

    earlier.rewind(turn)
    if solve(earlier, budget) is not none { return :go_back(turn) }
  }

  none
}

spec fn leads_to_a_win(game: Game, move: Nudge?, nudges: Int) -> Bool {
  any later: Game {
    wins_from(game, later, nudges) and later.moves.get(game.turn()) == some(move)
  }
}

spec fn could_win_on(game: Game, turn: Int, budget: Int) -> Bool {
  any earlier: Game {
    is_rewound(game, earlier) and earlier.turn() == turn and not cannot_win(earlier, budget)
  }
}

// The budget wouldn't be enough from that turn, or from any since, including this one.
spec fn is_lost_since(game: Game, turn: Int, budget: Int) -> Bool {
  every earlier: Game {
    if is_rewound(game, earlier) and earlier.turn() >= turn { cannot_win(earlier, budget) }
  }
}

spec fn is_rewound(game: Game, earlier: Game) -> Bool {
  earlier.puzzle == game.puzzle and earlier.moves.is_prefix_of(game.moves)
}
