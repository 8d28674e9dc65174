// The moves of each level's game, which are remembered until it's won.
import json { Json }
import ./game { Game }
import ./puzzle { Puzzle }
import ./sky { Nudge }

pub data Unfinished { moves: Map<Int, List<Nudge?>> = Map() }
pub Unfinished is Json

fn Unfinished.moves_on(self, level: Int) -> List<Nudge?> { @moves.get(level) else [] }

pub fn Unfinished.keep(edit self, level: Int, game: Game) {
  claim @moves_on(level) == (if game.outcome() == :won { [] } else { game.moves })
  claim every other: Int {
    if other != level { @moves_on(other) == (old self).moves_on(other) }
  }

  if game.outcome() == :won { _ = @moves.swap_remove(level) } else { @moves[level] = game.moves }
}

// Another version of the page may have saved the moves, so this plays them again, for as long as
// the rules allow.
pub fn Unfinished.resume(self, level: Int, puzzle: Puzzle) -> Game {
  claim result.puzzle == puzzle and result.moves.is_prefix_of(@moves_on(level))
  claim if result.outcome() == :playing
      and @moves_on(level).get(result.moves.size) is some(dropped) {
    dropped is some(nudge) and not result.sky().allows(nudge)
  }

  var game = Game(puzzle)
  moves = @moves_on(level)
  for made, move in moves {
    invariant game.puzzle == puzzle and game.moves == moves[..made]

    if not game.play(move) { break }
  }

  game
}
