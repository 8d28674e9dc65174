import ./dust { Clump, Grains }
import ./game { Game }
import ./giant { Giant }
import ./levels { Level }
import ./plan { Plan }
import ./puzzle { Night, Puzzle }
import ./sky { Nudge, Sky }
import ./solver { solve }
import ./tracks { Place, Track }

pub fn at(track: Track, stop: Int) -> Place { Place { track, stop } }

pub fn clump_at(track: Track, stop: Int, grains: Grains) -> Clump {
  Clump { place: at(track, stop), grains }
}

// A puzzle that's small enough to work through by hand, with the giant far away. It starts in
// April. The Slow clump reaches May's crossing by itself, and the Swift one reaches August's. July
// needs the Steady clump on the Brisk track.
pub fn summer_puzzle() -> Puzzle {
  dust = [clump_at(:slow, 1, 1), clump_at(:steady, 15, 3), clump_at(:swift, 1, 2)]
  Puzzle {
    start: Sky(:april, Giant { stop: 15 }, dust),
    nights: [
      Night { turn: 1, grains: 1 },
      Night { turn: 3, grains: 3 },
      Night { turn: 4, grains: 2 },
    ],
  }
}

pub const summer_nudge = Nudge { from: at(:steady, 15), direction: :inward }

// A win in par on sky 12, which starts in February. None of it has been played.
pub fn storm_plan() -> Plan {
  var storm = Plan(Game(levels.numbered(12).puzzle))
  storm.set(2, Nudge { from: at(:brisk, 7), direction: :inward })
  storm.set(4, Nudge { from: at(:swift, 1), direction: :outward })
  storm.set(5, Nudge { from: at(:brisk, 3), direction: :outward })
  storm.set(8, Nudge { from: at(:brisk, 8), direction: :outward })
  storm.set(9, Nudge { from: at(:steady, 13), direction: :inward })
  storm
}

// The game as it stands before each move of a win in par.
pub fn best_line(level: Level) -> List<Game> {
  won = solve(Game(level.puzzle), level.par) else panic("every level can be won in its par")
  List.filled_by(won.turn(), turn => {
    var game = won
    game.rewind(turn)
    game
  })
}
