// Finds the way to win that takes the fewest nudges. It sets each puzzle's par, and gives hints.
import ./dust { Clump }
import ./game { Game }
import ./puzzle { Puzzle }
import ./sky { Nudge, Sky }
import ./tracks { Direction }

// The game played on to a win with as few nudges as can be, or none if that would take more than
// `budget` further nudges. The search only proposes moves, and the game itself judges them.
pub fn solve(game: Game, budget: Int) -> Game? {
  claim if result is some(solved) { solved.outcome() == :won }

  if game.outcome() is :missed(_) { return none }
  var search = Search { puzzle: game.puzzle }
  for nudges in 0..=budget {
    moves = search.moves_from(game.sky(), game.turn(), nudges) else continue
    var solved = game
    for move in moves { _ = solved.play(move) }
    if solved.outcome() != :won { panic("the search proposed moves that don't win") }
    return solved
  }

  none
}

pub fn possible_nudges(sky: Sky) -> List<Nudge> {
  sky.dust
    .flat_map(clump => Direction.all.map(direction => Nudge { from: clump.place, direction }))
    .filter(nudge => sky.allows(nudge))
}

// For a turn and its dust, `dead_ends` has the most nudges that have been tried in vain.
type Search { puzzle: Puzzle, dead_ends: Map<(Int, List<Clump>), Int> = Map() }

fn Search.moves_from(edit self, sky: Sky, turn: Int, nudges: Int) -> List<Nudge?>? {
  if @puzzle.nights.any(night => night.turn == turn and sky.shower() < night.grains) { return none }
  if turn >= @puzzle.last_turn() { return List<Nudge?>() }
  position = (turn, copy sky.dust)
  if @dead_ends.get(position) is some(tried) and tried >= nudges { return none }

  var moves: List<Nudge?> = [none]
  if nudges > 0 { moves.append(possible_nudges(sky).map(nudge => some(nudge))) }
  for move in moves {
    left = if move is none { nudges } else { nudges - 1 }
    var rest = @moves_from(sky.after(move), turn + 1, left) else continue
    rest.insert(0, move)
    return rest
  }

  @dead_ends[position] = nudges
  none
}
