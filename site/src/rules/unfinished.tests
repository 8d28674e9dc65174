import ./helpers { at, summer_nudge, summer_puzzle }
import ./levels
import ./solver { possible_nudges }

test "a game comes back from its saved text as it was, unless it was won" (
  choice: u8,
  script: List<u8?>,
) {
  level = Int(choice) % levels.charted.size
  puzzle = levels.charted[level].puzzle
  var game = Game(puzzle), games = Unfinished {}
  for step in script {
    nudges = possible_nudges(game.sky())
    _ = game.play(step.map(pick => nudges[Int(pick) % nudges.size]))
    games.keep(level, game)
    expected = if game.outcome() == :won { Game(puzzle) } else { game }
    expect json.decode<Unfinished>(json.encode(games)).resume(level, puzzle) == expected
  }
}

test "saved moves are played up to the first that the rules refuse" {
  at_empty_stop = Nudge { from: at(:slow, 9), direction: :inward }
  var games = Unfinished {}
  games.moves[1] = [summer_nudge, at_empty_stop, none]
  expect games.resume(1, summer_puzzle()).moves == [some(summer_nudge)]
  expect games.resume(2, summer_puzzle()).moves.is_empty()
}
