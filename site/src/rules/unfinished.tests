import ./helpers { at, storm_plan, summer_nudge, summer_puzzle }
import ./levels
import ./solver { possible_nudges }

test "a game comes back from its saved text as it was, unless it was won" (
  choice: u8,
  script: List<u8?>,
) {
  level = Int(choice) % levels.charted.size
  puzzle = levels.charted[level].puzzle
  var game = Game(puzzle), games = Unfinished {}
  for step in script {
    nudges = possible_nudges(game.sky())
    _ = game.play(step.map(pick => nudges[Int(pick) % nudges.size]))
    games.keep(level, Plan(game))
    expected = if game.outcome() == :won { Game(puzzle) } else { game }
    expect json.decode<Unfinished>(json.encode(games)).resume(level, puzzle) == Plan(expected)
  }
}

test "saved moves are played up to the first that the rules refuse" {
  at_empty_stop = Nudge { from: at(:slow, 9), direction: :inward }
  var games = Unfinished {}
  games.moves[1] = [summer_nudge, at_empty_stop, none]
  expect games.resume(1, summer_puzzle()).game.moves == [some(summer_nudge)]
  expect games.resume(2, summer_puzzle()).game.moves.is_empty()
}

test "a plan comes back from its saved text with its idle nudges, in each month until it's won" {
  var storm = storm_plan(), games = Unfinished {}
  puzzle = copy storm.game.puzzle
  storm.set(each(0..10), none)
  games.keep_plan(12, storm)
  loop {
    expected = if storm.game.outcome() == :won { Plan(Game(puzzle)) } else { storm }
    expect json.decode<Unfinished>(json.encode(games)).resume(12, puzzle) == expected
    if not storm.play() { break }
    games.keep(12, storm)
  }
}

test "a saved plan changes no month that's been played, and none past the last night" {
  var games = Unfinished {}
  games.moves[1] = [none]
  games.plans[1] = List.filled(9, some(summer_nudge))
  resumed = games.resume(1, summer_puzzle())
  expect resumed.game.moves == [none]
  expect resumed.nudges == [none, some(summer_nudge), some(summer_nudge), some(summer_nudge)]
}
