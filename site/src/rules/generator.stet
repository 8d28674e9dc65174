// Makes up puzzles. It scatters some dust, nudges it at random, and promises three of the showers
// that happened, so every puzzle can be won.
import random { Rng }
import ./dust { Clump, Grains, total_grains }
import ./earth { Month }
import ./game { Game, is_par }
import ./giant { Giant }
import ./puzzle { Night, Puzzle }
import ./sky { Nudge, Sky }
import ./solver { possible_nudges, solve }
import ./tracks { Place, Track }

const longest_puzzle = 11

// A puzzle that takes exactly `par` nudges. The same arguments always give the same one.
pub fn generate(seed: Int, clumps: Int, par: Int) -> Puzzle {
  require 1 <= clumps <= 4 and 1 <= par <= 5
  claim is_par(result, par)
  claim result.last_turn() < 12

  var rng = random.new(seed)
  loop {
    (puzzle, moves) = rehearse(scatter(clumps, edit rng), par, edit rng) else continue
    if solve(Game(puzzle), par - 1) is not none { continue }
    rehearsed = played(puzzle, moves)
    if rehearsed.outcome() != :won or rehearsed.nudge_count() > par {
      panic("the rehearsed moves don't win in par")
    }

    return puzzle
  }
}

fn played(puzzle: Puzzle, moves: [Nudge?]) -> Game {
  claim result.puzzle == puzzle

  var game = Game(puzzle)
  for move in moves { _ = game.play(move) }
  game
}

fn scatter(clumps: Int, edit rng: Rng) -> Sky {
  proved require clumps <= 4

  var dust = List<Clump>()
  for placed in 0..clumps {
    invariant total_grains(dust) <= 8 * placed

    track = Track.all[rng.below(Track.all.size)]
    dust.push(Clump {
      place: Place { track, stop: rng.below(track.length) },
      grains: 2 + rng.below(7),
    })
  }

  Sky(Month.all[rng.below(12)], Giant { stop: rng.below(giant.track_length) }, dust)
}

// Plays on from `start` with up to `nudges` nudges, and gives a puzzle and the moves that win it.
// It's none if there weren't three showers.
fn rehearse(start: Sky, nudges: Int, edit rng: Rng) -> (Puzzle, List<Nudge?>)? {
  claim if result is some((puzzle, _)) { puzzle.last_turn() <= longest_puzzle }

  var sky = start, nudges_left = nudges, showers = List<Night>(), moves = List<Nudge?>()
  for turn in 1..=longest_puzzle {
    move = if nudges_left > 0 { choose_move(sky, edit rng) } else { none }
    if move is not none { nudges_left -= 1 }
    sky = sky.after(move)
    moves.push(move)
    if turn > 1 and Grains.of(sky.shower()) is some(grains) { showers.push(Night { turn, grains }) }
  }

  if showers.size < 3 { return none }
  (Puzzle { start, nights: rng.sample(showers, 3).sorted_by(night => night.turn) }, moves)
}

// Showers seldom come by luck, so this takes a nudge that makes one whenever it can.
fn choose_move(sky: Sky, edit rng: Rng) -> Nudge? {
  if sky.after(none).shower() > 0 { return none }
  nudges = possible_nudges(sky)
  if nudges.first_where(nudge => sky.after(nudge).shower() > 0) is some(lucky) { return lucky }
  if rng.chance(0.25) { rng.choice(nudges) } else { none }
}
