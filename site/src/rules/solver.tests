import ./generator { generate }
import ./helpers { summer_puzzle }

// The slow and obvious way, which plays every move that the game accepts.
fn can_win(game: Game, nudges: Int) -> Bool {
  if game.outcome() != :playing { return game.outcome() == :won }
  var waited = copy game
  if waited.play(none) and can_win(waited, nudges) { return true }
  if nudges == 0 { return false }
  for clump in game.sky().dust {
    for direction in Direction.all {
      var nudged = copy game
      if nudged.play(Nudge { from: clump.place, direction }) and can_win(nudged, nudges - 1) {
        return true
      }
    }
  }

  false
}

test "the summer puzzle takes one nudge, however many are allowed" {
  game = Game(summer_puzzle())
  expect solve(game, 0) is none
  expect solve(game, 3)?.nudge_count() == 1
}

test "a game that's been lost has no solution" {
  var game = Game(summer_puzzle())
  for _ in 0..3 { expect game.play(none) }
  expect solve(game, 3) is none
}

test "the solver agrees with trying everything, from the start or part way in" {
  var game = Game(generate(each(0..8), 2, 2))
  for _ in 0..each(0, 1, 2) { _ = game.play(none) }
  fewest = [0, 1, 2, 3].find_where(nudges => can_win(game, nudges))
  expect solve(game, 3)?.nudge_count() == fewest
}
