// The moves and the plan of each level's game, which are remembered until it's won.
import json { Json }
import ./game { Game }
import ./plan { Plan }
import ./puzzle { Puzzle }
import ./sky { Nudge }

// Both lists start from the level's first month.
pub data Unfinished { moves: Map<Int, List<Nudge?>> = Map(), plans: Map<Int, List<Nudge?>> = Map() }
pub Unfinished is Json

fn Unfinished.moves_on(self, level: Int) -> List<Nudge?> { @moves.get(level) else [] }

fn Unfinished.plan_on(self, level: Int) -> List<Nudge?> { @plans.get(level) else [] }

pub fn Unfinished.keep(edit self, level: Int, plan: Plan) {
  claim @moves_on(level) == (if plan.game.outcome() == :won { [] } else { plan.game.moves })
  claim @plan_on(level) == (if plan.game.outcome() == :won { [] } else { plan.nudges })
  claim every other: Int {
    if other != level {
      @moves_on(other) == (old self).moves_on(other)
        and @plan_on(other) == (old self).plan_on(other)
    }
  }

  if plan.game.outcome() == :won {
    _ = @moves.swap_remove(level)
    _ = @plans.swap_remove(level)
  } else {
    @moves[level] = plan.game.moves
    @plans[level] = plan.nudges
  }
}

// Saves a change to the plan alone. If another tab has since saved other moves, its game stands.
pub fn Unfinished.keep_plan(edit self, level: Int, plan: Plan) {
  spec is_the_saved_game = (old self).replay(level, plan.game.puzzle).moves == plan.game.moves
  claim identical(@moves, old @moves)
  claim @plan_on(level) == (if is_the_saved_game { plan.nudges } else { (old self).plan_on(level) })
  claim every other: Int {
    if other != level { @plan_on(other) == (old self).plan_on(other) }
  }

  if @replay(level, plan.game.puzzle).moves == plan.game.moves { @plans[level] = plan.nudges }
}

pub fn Unfinished.resume(self, level: Int, puzzle: Puzzle) -> Plan {
  claim result.game == @replay(level, puzzle)
  claim every turn in result.game.turn()..puzzle.last_turn() {
    result.nudges[turn] == (@plan_on(level).get(turn) else none)
  }

  var plan = Plan(@replay(level, puzzle))
  for turn, nudge in @plan_on(level) {
    if plan.game.turn() <= turn < puzzle.last_turn() { plan.set(turn, nudge) }
  }

  plan
}

// Another version of the page may have saved the moves, so this plays them again, for as long as
// the rules allow.
fn Unfinished.replay(self, level: Int, puzzle: Puzzle) -> Game {
  claim result.puzzle == puzzle and result.moves.is_prefix_of(@moves_on(level))
  claim if result.outcome() == :playing
      and @moves_on(level).get(result.moves.size) is some(dropped) {
    dropped is some(nudge) and not result.sky().allows(nudge)
  }

  var game = Game(puzzle)
  moves = @moves_on(level)
  for made, move in moves {
    invariant game.puzzle == puzzle and game.moves == moves[..made]

    if not game.play(move) { break }
  }

  game
}
