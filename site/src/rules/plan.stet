// A game, and the nudges that are planned for the months that it has still to play.
import ./game { Game, is_par, replayed, the_past_stands }
import ./hint { Hint, a_hinted_nudge_is_allowed, can_match_par, hint_for, leads_to_a_win }
import ./sky { Nudge }
import ./solver { wins_from }

// `nudges` has a place for each month before the last night's. It begins with the moves that have
// been made, so going back is all that it takes to turn those into planned ones.
pub type Plan { pub readonly game: Game, pub readonly nudges: List<Nudge?> }
  claim @nudges.size == @game.puzzle.last_turn() and @game.moves.is_prefix_of(@nudges)

pub fn Plan.new(take game: Game) -> Plan {
  claim result.game == game
  claim every nudge in result.nudges[game.turn()..] { nudge is none }

  waits: List<Nudge?> = List.filled(game.puzzle.last_turn() - game.turn(), none)
  Plan { nudges: game.moves + waits, game }
}

// The nudge that's planned for a month, even if it's idle.
pub fn Plan.nudge_on(self, turn: Size) -> Nudge? {
  if turn < @game.turn() { none } else { try @nudges.get(turn) }
}

// Each month has its nudge if that month's sky allows it, and is otherwise a wait.
spec fn Plan.is_followed_by(self, game: Game) -> Bool {
  game.puzzle == @game.puzzle and every turn, move in game.moves {
    move == replayed(game.puzzle.start, game.moves, turn).move_for(@nudges[turn])
  }
}

// The game as the plan would leave it on the last night, even if it would miss an earlier one.
pub fn Plan.forecast(self) -> Game {
  claim @is_followed_by(result) and result.turn() == @nudges.size
  claim identical(result.puzzle, @game.puzzle) and @game.moves.is_prefix_of(result.moves)

  var game = @game
  for turn in @game.turn()..@nudges.size { game.imagine(@nudges[turn]) }
  game
}

// The game as it would stand in one month, if the plan were played up to there.
pub fn Plan.played_to(self, turn: Size) -> Game {
  claim identical(result.puzzle, @game.puzzle)
  claim result.moves == @forecast().moves[..min(turn, @nudges.size)]
  claim @is_followed_by(result)
  claim if turn == @game.turn() { result == @game }

  var game = @forecast()
  game.rewind(turn)
  prove every month in 0..game.turn() {
    replayed(game.puzzle.start, game.moves, month)
      == replayed(game.puzzle.start, @forecast().moves, month)
  }

  game
}

// This leaves out the idle ones.
pub fn Plan.planned_count(self) -> Int {
  claim result == @forecast().moves[@game.turn()..].count(move => move is not none)

  @forecast().nudge_count() - @game.nudge_count()
}

// Replaces the nudge that's planned for one month.
pub fn Plan.set(edit self, turn: Size, nudge: Nudge?) {
  require @game.turn() <= turn < @nudges.size
  claim identical(@game, old @game)
  claim every month, planned in @nudges {
    planned == (if month == turn { nudge } else { (old @nudges)[month] })
  }

  @nudges[turn] = nudge
}

// The hint for a month, as if the plan had been played up to it.
pub fn Plan.hint_on(self, turn: Size, par: Int) -> Hint? {
  claim if result is some(:play(move, nudges_left))
      and @forecast().moves.get(turn) is some(planned) {
    move == planned or not leads_to_a_win(@played_to(turn), planned, nudges_left)
  }

  hint_for(@played_to(turn), par, planned: @forecast().moves.get(turn) else none)
}

// Plans what a hint says to do in that month. The later months are left alone, unless it says that
// there's nothing more to do.
pub fn Plan.adopt(edit self, turn: Size, hint: Hint) {
  require hint is :go_back(_) or @game.turn() <= turn < @nudges.size
  claim @has_adopted(old self, turn, hint)

  :play(move, _) = hint else return
  @set(turn, move)
  if hint is :play(none, 0) {
    for later in turn + 1..@nudges.size { @set(later, none) }
  }
}

spec fn Plan.has_adopted(self, before: Plan, turn: Int, hint: Hint) -> Bool {
  identical(@game, before.game) and every month, planned in @nudges {
    planned == match hint {
      :play(move, _) if month == turn => move
      :play(none, 0) if month > turn => none
      else => before.nudges[month]
    }
  }
}

// Plays this month with its planned nudge, or drops that if it's idle. Returns false, and changes
// nothing, if the game is over.
pub fn Plan.play(edit self) -> Bool {
  claim result == ((old @game).outcome() == :playing)
  claim if not result { self == old self }
  claim if result { @game.turn() == (old @game).turn() + 1 }
  claim @nudges[@game.turn()..] == (old @nudges)[@game.turn()..]

  // A forecast begins with its game. So this month turns out as it was foreseen, and so will the
  // rest, at the same cost in all.
  claim @forecast() == (old self).forecast()
  claim @game.nudge_count() + @planned_count()
    == (old @game).nudge_count() + (old self).planned_count()

  turn = @game.turn()
  move = @game.sky().move_for(@nudge_on(turn))
  if not @game.play(move) { return false }
  @nudges[turn] = move
  true
}

// Plays the months up to `turn`, but stops at the first promised night on the way. Returns which
// night that is, if its promise was kept.
pub fn Plan.play_toward(edit self, turn: Size) -> Int? {
  require @game.outcome() == :playing and @game.turn() < turn
  spec start = (old @game).turn()

  // It never goes beyond the month that was asked for, nor past a night, and only a night stops it
  // short. So asking again from each night comes to every one of them once, in order.
  claim start < @game.turn() <= turn
  claim every night in @game.puzzle.nights { not (start < night.turn < @game.turn()) }
  claim @game.turn() == turn or any night in @game.puzzle.nights { night.turn == @game.turn() }
  claim every index: Int {
    (result == index)
      == (0 <= index < 3 and {
        night = @game.puzzle.nights[index]
        night.turn == @game.turn() and @game.sky().shower() >= night.grains
      })
  }

  // The months turn out as they were foreseen, and the rest are still planned.
  claim @game == (old self).played_to(@game.turn())
  claim @nudges[@game.turn()..] == (old @nudges)[@game.turn()..]
  claim @forecast().moves == (old self).forecast().moves and @game.puzzle == (old @game).puzzle

  while @play() {
    if @game.puzzle.night_on(@game.turn()) is some(index) {
      return if @game.outcome() is :missed(_) { none } else { index }
    }

    if @game.turn() == turn { break }
  }

  none
}

// Takes back every move that was made from `turn` on, and leaves its nudge planned.
pub fn Plan.rewind(edit self, turn: Size) {
  claim @game.moves == (old @game.moves)[..min(turn, old @game.moves.size)]
  claim @nudges == old @nudges and @forecast() == (old self).forecast()

  @game.rewind(turn)
}

// Whatever is planned, and whichever month is shown, the month that a hint leads to has par in
// reach. Playing and going back change no forecast, so it's the same if they're used to get there.
pub proof fn a_hint_leaves_par_in_reach_of_a_plan(
  plan: Plan,
  next: Plan,
  shown: Size,
  hint: Hint,
  par: Int,
) {
  require is_par(plan.game.puzzle, par) and plan.game.turn() <= shown <= plan.nudges.size
  require plan.hint_on(shown, par) == hint and next.has_adopted(plan, shown, hint)

  spec reached = next.played_to(if hint is :go_back(turn) { turn } else { shown + 1 })
  claim if hint is :play(_, _) { reached.turn() == shown + 1 }
  claim can_match_par(reached, par)
  claim if reached.outcome() == :won { reached.nudge_count() == par }

  seen = plan.played_to(shown)
  a_hinted_nudge_is_allowed(seen, par, plan.forecast().moves.get(shown) else none)
  match hint {
    :play(move, _) => {
      prove shown < plan.nudges.size
      later_plans_change_no_earlier_month(plan, next, seen, reached, shown)
      prove reached.moves == seen.moves + [move]
    }
    :go_back(turn) => {
      later_plans_change_no_earlier_month(plan, next, seen, reached, turn)
      prove reached.moves == seen.moves[..turn]
    }
  }
}

// If a plan wins in par, then in whichever month a hint is asked for, it's the plan's own move, and
// every month turns out as it would have.
pub proof fn a_hint_spoils_no_plan_that_wins_in_par(
  plan: Plan,
  next: Plan,
  shown: Size,
  hint: Hint,
  par: Int,
) {
  require is_par(plan.game.puzzle, par) and plan.game.turn() <= shown < plan.nudges.size
  require plan.forecast().outcome() == :won and plan.forecast().nudge_count() == par
  require plan.hint_on(shown, par) == hint and next.has_adopted(plan, shown, hint)

  claim hint is :play(move, _) and move == plan.forecast().moves[shown]
  claim next.forecast().moves == plan.forecast().moves

  (seen, whole) = (plan.played_to(shown), plan.forecast())
  prove wins_from(seen, whole, par - seen.nudge_count())
  prove hint == :play(whole.moves[shown], par - seen.nudge_count())
  later_plans_change_no_earlier_month(next, next, whole, next.forecast(), whole.turn())
}

// Two plans that are alike up to some month have the same moves and skies up to it.
proof fn later_plans_change_no_earlier_month(
  plan: Plan,
  other: Plan,
  game: Game,
  other_game: Game,
  turn: Size,
) {
  require plan.is_followed_by(game) and other.is_followed_by(other_game)
  require game.puzzle == other_game.puzzle and turn <= min(game.turn(), other_game.turn())
  require every month in 0..turn { plan.nudges[month] == other.nudges[month] }
  claim game.moves[..turn] == other_game.moves[..turn]
  claim replayed(game.puzzle.start, game.moves, turn)
    == replayed(game.puzzle.start, other_game.moves, turn)

  if turn > 0 {
    later_plans_change_no_earlier_month(plan, other, game, other_game, turn - 1)
  }
}
