// Hints, what they do to a plan, and the proofs that following them wins in par.
import ./game { Game, a_miss_is_final, is_par, replayed, the_past_stands }
import ./plan { Plan }
import ./sky { Nudge }
import ./solver { cannot_win, no_win_after_a_miss, solve, wins_from }

// `nudges_left` counts this move's nudge too.
pub type Hint = play(move: Nudge?, nudges_left: Int) | go_back(turn: Size)

// The next move of a win in par, which counts the nudges already made, and is the planned move if
// that will do. If there's no such win, it's the latest turn from which there was one.
pub fn hint_for(game: Game, par: Int, planned: Nudge?) -> Hint? {
  claim if result is some(:play(move, nudges_left)) {
    game.nudge_count() + nudges_left <= par
      and leads_to_a_win(game, move, nudges_left)
      and cannot_win(game, nudges_left - 1)
  }

  claim if result is some(:play(move, nudges_left)) and leads_to_a_win(game, planned, nudges_left) {
    move == planned
  }

  claim if result is some(:go_back(turn)) {
    turn < game.turn()
      and could_match_par_on(game, turn, par)
      and is_lost_since(game, turn + 1, par)
  }

  // A player is never left without a hint while there's a way to win, nor given one after a win.
  claim if result is none { game.outcome() == :won or is_lost_since(game, 0, par) }
  claim if game.outcome() == :won { result is none }

  if game.outcome() == :won { return none }
  if solve(game, par - game.nudge_count()) is some(solved) {
    (found, nudges_left) = (solved.moves[game.turn()], solved.nudge_count() - game.nudge_count())
    is_as_good = planned == found or can_win_after(game, planned, nudges_left)
    return :play(if is_as_good { planned } else { found }, nudges_left)
  }

  var earlier = copy game
  for turn in reverse 0..game.turn() {
    invariant is_rewound(game, earlier) and earlier.turn() == turn

    // Each later turn has been tried in vain, so the first that works is the latest.
    invariant is_lost_since(game, turn, par)

    earlier.rewind(turn)
    if solve(earlier, par - earlier.nudge_count()) is not none { return :go_back(turn) }
  }

  none
}

// `nudges` counts this move's nudge too.
fn can_win_after(game: Game, move: Nudge?, nudges: Int) -> Bool {
  claim result == leads_to_a_win(game, move, nudges)

  var next = copy game
  is_made = next.play(move)
  prove every later: Game {
    if wins_from(game, later, nudges) and later.moves.get(game.turn()) == some(move) { is_made }
  } by {
    if wins_from(game, later, nudges) {
      a_miss_is_final(game, later)
      the_past_stands(game, later, game.turn())
    }
  }

  is_made and solve(next, if move is none { nudges } else { nudges - 1 }) is not none
}

// The hint for a month, as if the plan had been played up to it.
pub fn hint_on(plan: Plan, turn: Size, par: Int) -> Hint? {
  claim if result is some(:play(move, nudges_left))
      and plan.forecast().moves.get(turn) is some(planned) {
    move == planned or not leads_to_a_win(plan.played_to(turn), planned, nudges_left)
  }

  hint_for(plan.played_to(turn), par, plan.forecast().moves.get(turn) else none)
}

// Plans what a hint says to do in that month. The later months are left alone, unless it says that
// there's nothing more to do.
pub fn adopt(edit plan: Plan, turn: Size, hint: Hint) {
  require hint is :go_back(_) or plan.game.turn() <= turn < plan.nudges.size
  claim has_adopted(plan, old plan, turn, hint)

  :play(move, _) = hint else return
  plan.set(turn, move)
  if hint is :play(none, 0) {
    for later in turn + 1..plan.nudges.size { plan.set(later, none) }
  }
}

spec fn has_adopted(plan: Plan, before: Plan, turn: Int, hint: Hint) -> Bool {
  identical(plan.game, before.game) and every month, planned in plan.nudges {
    planned == match hint {
      :play(move, _) if month == turn => move
      :play(none, 0) if month > turn => none
      else => before.nudges[month]
    }
  }
}

// These three show that from any point in any game, following the hints wins in exactly par.
pub proof fn there_is_always_a_hint(game: Game, par: Int, planned: Nudge?) {
  require is_par(game.puzzle, par) and game.outcome() != :won
  claim if hint_for(game, par, planned) returns given { given is not none }

  start = Game(game.puzzle)
  prove is_rewound(game, start) and can_match_par(start, par)
}

// `next` is the game once the player has done what the hint says.
pub proof fn a_hint_leaves_par_in_reach(game: Game, next: Game, par: Int, planned: Nudge?) {
  require is_par(game.puzzle, par) and next.puzzle == game.puzzle
  require match hint_for(game, par, planned) {
    some(:play(move, _)) => next.moves == game.moves + [move]
    some(:go_back(turn)) => next.moves == game.moves[..turn]
    none => false
  }

  claim can_match_par(next, par)
  claim if next.outcome() == :won { next.nudge_count() == par }
}

// While par is in reach, each hint is a move that can be made, and the months soon run out.
pub proof fn the_hints_then_lead_on(game: Game, par: Int, planned: Nudge?) {
  require is_par(game.puzzle, par) and can_match_par(game, par) and game.outcome() != :won
  claim game.outcome() == :playing and game.turn() < game.puzzle.last_turn()
  claim if hint_for(game, par, planned) returns given {
    given is some(:play(move, nudges_left))
      and game.nudge_count() + nudges_left == par
      and if move is some(nudge) { game.sky().allows(nudge) }
  }

  no_win_after_a_miss(game, par - game.nudge_count())
}

// Whatever is planned, and whichever month is shown, the month that a hint leads to has par in
// reach. Playing and going back change no forecast, so it's the same if they're used to get there.
pub proof fn a_hint_leaves_par_in_reach_of_a_plan(
  plan: Plan,
  next: Plan,
  shown: Size,
  hint: Hint,
  par: Int,
) {
  require is_par(plan.game.puzzle, par) and plan.game.turn() <= shown <= plan.nudges.size
  require hint_on(plan, shown, par) == hint and has_adopted(next, plan, shown, hint)

  spec reached = next.played_to(if hint is :go_back(turn) { turn } else { shown + 1 })
  claim if hint is :play(_, _) { reached.turn() == shown + 1 }
  claim can_match_par(reached, par)
  claim if reached.outcome() == :won { reached.nudge_count() == par }

  seen = plan.played_to(shown)
  a_hinted_nudge_is_allowed(seen, par, plan.forecast().moves.get(shown) else none)
  match hint {
    :play(move, _) => {
      prove shown < plan.nudges.size
      later_plans_change_no_earlier_month(plan, next, seen, reached, shown)
      prove reached.moves == seen.moves + [move]
    }
    :go_back(turn) => {
      later_plans_change_no_earlier_month(plan, next, seen, reached, turn)
      prove reached.moves == seen.moves[..turn]
    }
  }
}

// If a plan wins in par, then in whichever month a hint is asked for, it's the plan's own move, and
// every month turns out as it would have.
pub proof fn a_hint_spoils_no_plan_that_wins_in_par(
  plan: Plan,
  next: Plan,
  shown: Size,
  hint: Hint,
  par: Int,
) {
  require is_par(plan.game.puzzle, par) and plan.game.turn() <= shown < plan.nudges.size
  require plan.forecast().outcome() == :won and plan.forecast().nudge_count() == par
  require hint_on(plan, shown, par) == hint and has_adopted(next, plan, shown, hint)

  claim hint is :play(move, _) and move == plan.forecast().moves[shown]
  claim next.forecast().moves == plan.forecast().moves

  (seen, whole) = (plan.played_to(shown), plan.forecast())
  prove wins_from(seen, whole, par - seen.nudge_count())
  prove hint == :play(whole.moves[shown], par - seen.nudge_count())

  // The hint changed at most some idle nudges, so the old forecast follows the new plan too. That's
  // why the plan is given twice: two games that follow one plan have the same moves.
  later_plans_change_no_earlier_month(next, next, whole, next.forecast(), whole.turn())
}

pub proof fn a_hinted_nudge_is_allowed(game: Game, par: Int, planned: Nudge?) {
  claim if hint_for(game, par, planned) returns given {
    if given is some(:play(some(nudge), _)) { game.sky().allows(nudge) }
  }

  prove every later: Game {
    if is_rewound(later, game) and later.moves.get(game.turn()) is some(some(nudge)) {
      game.sky().allows(nudge)
    }
  } by {
    if is_rewound(later, game) { the_past_stands(game, later, game.turn()) }
  }
}

// Two plans that are alike up to some month have the same moves and skies up to it.
proof fn later_plans_change_no_earlier_month(
  plan: Plan,
  other: Plan,
  game: Game,
  other_game: Game,
  turn: Size,
) {
  require plan.is_followed_by(game) and other.is_followed_by(other_game)
  require game.puzzle == other_game.puzzle and turn <= min(game.turn(), other_game.turn())
  require every month in 0..turn { plan.nudges[month] == other.nudges[month] }
  claim game.moves[..turn] == other_game.moves[..turn]
  claim replayed(game.puzzle.start, game.moves, turn)
    == replayed(game.puzzle.start, other_game.moves, turn)

  if turn > 0 {
    later_plans_change_no_earlier_month(plan, other, game, other_game, turn - 1)
  }
}

spec fn leads_to_a_win(game: Game, move: Nudge?, nudges: Int) -> Bool {
  any later: Game {
    wins_from(game, later, nudges) and later.moves.get(game.turn()) == some(move)
  }
}

// The game can be played on to a win with no more than `par` nudges in all.
spec fn can_match_par(game: Game, par: Int) -> Bool {
  not cannot_win(game, par - game.nudge_count())
}

spec fn could_match_par_on(game: Game, turn: Int, par: Int) -> Bool {
  any earlier: Game {
    is_rewound(game, earlier) and earlier.turn() == turn and can_match_par(earlier, par)
  }
}

// Par can't be matched from that turn, or from any since, including this one.
spec fn is_lost_since(game: Game, turn: Int, par: Int) -> Bool {
  every earlier: Game {
    if is_rewound(game, earlier) and earlier.turn() >= turn { not can_match_par(earlier, par) }
  }
}

spec fn is_rewound(game: Game, earlier: Game) -> Bool {
  earlier.puzzle == game.puzzle and earlier.moves.is_prefix_of(game.moves)
}
