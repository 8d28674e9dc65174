// Finds the way to win that takes the fewest nudges. It sets each puzzle's par, and gives hints.
import ./game { Game, a_miss_is_final, replayed, the_past_stands }
import ./puzzle { Puzzle }
import ./sky { Nudge, Sky }
import ./tracks { Direction }

part dead_ends

// Whether `later` is `game` played on to a win, with at most `budget` further nudges.
pub spec fn wins_from(game: Game, later: Game, budget: Int) -> Bool {
  later.puzzle == game.puzzle
    and game.moves.is_prefix_of(later.moves)
    and later.outcome() == :won
    and later.nudge_count() - game.nudge_count() <= budget
}

pub spec fn cannot_win(game: Game, budget: Int) -> Bool {
  every later: Game { not wins_from(game, later, budget) }
}

// The game played on to a win with as few nudges as can be, or none if that would take more than
// `budget` further nudges. The search only proposes moves, and the game itself judges them.
pub fn solve(game: Game, budget: Int) -> Game? {
  claim if result is some(solved) { wins_from(game, solved, budget) }
  claim if result is some(solved) {
    cannot_win(game, solved.nudge_count() - game.nudge_count() - 1)
  }

  claim if result is none { cannot_win(game, budget) }

  proof no_win_after_a_miss(game, budget)
  if game.outcome() is :missed(_) { return none }
  var search = Search { puzzle: game.puzzle }
  for nudges in 0..=budget {
    invariant search.puzzle == game.puzzle and cannot_win(game, nudges - 1)

    moves = search.moves_from(game.sky(), game.turn(), nudges) else {
      proof no_win_from_a_dead_end(game, nudges)
      continue
    }

    var solved = game
    for made, move in moves {
      invariant solved.puzzle == game.puzzle and game.moves.is_prefix_of(solved.moves)
      invariant solved.nudge_count() - game.nudge_count()
        <= moves[..made].count(it => it is not none)

      _ = solved.play(move)
    }

    if solved.outcome() != :won { panic("the search proposed moves that don't win") }
    return solved
  }

  none
}

pub fn possible_nudges(sky: Sky) -> List<Nudge> {
  claim every nudge: Nudge { result.has(nudge) == sky.allows(nudge) }

  sky.dust
    .flat_map(clump => Direction.all.map(direction => Nudge { from: clump.place, direction }))
    .filter(nudge => sky.allows(nudge))
}

// For a turn and its sky, `dead_ends` has the most nudges that have been tried in vain.
type Search { puzzle: Puzzle, dead_ends: Map<(Size, Sky), Int> = Map() }
  claim every position, nudges in @dead_ends {
    is_dead_end(@puzzle, position.0, position.1, nudges)
  }

fn Search.moves_from(edit self, sky: Sky, turn: Size, nudges: Int) -> List<Nudge?>? {
  claim @puzzle == old @puzzle
  claim if result is none { is_dead_end(@puzzle, turn, sky, nudges) }
  claim if result is some(found) and nudges >= 0 { found.count(move => move is not none) <= nudges }

  proof a_missed_night_is_a_dead_end(@puzzle, turn, sky, nudges)
  if @puzzle.nights.any(night => night.turn == turn and sky.shower() < night.grains) { return none }
  if turn >= @puzzle.last_turn() { return List<Nudge?>() }
  position = (turn, copy sky)
  if @dead_ends.get(position) is some(tried) and tried >= nudges { return none }

  var moves: List<Nudge?> = [none]
  if nudges > 0 { moves.append(possible_nudges(sky).map(nudge => some(nudge))) }
  prove every move: Nudge? {
    if is_open(sky, nudges, move) { moves.has(move) }
  }

  for index, move in moves {
    invariant @puzzle == old @puzzle
    invariant every failed in moves[..index] { leads_nowhere(@puzzle, turn, sky, nudges, failed) }

    left = if move is none { nudges } else { nudges - 1 }
    var rest = @moves_from(sky.after(move), turn + 1, left) else continue
    rest.insert(0, move)
    return rest
  }

  proof no_move_leads_out(@puzzle, turn, sky, nudges)
  @dead_ends[position] = nudges
  none
}
