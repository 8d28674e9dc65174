import ./helpers { at, summer_nudge, summer_puzzle }
import ./puzzle { Night }

test "a game is won on its third night, and waiting costs no nudges" {
  var game = Game(summer_puzzle())
  expect game.play(summer_nudge) and game.play(none) and game.play(none)
  expect game.outcome() == :playing
  expect game.play(none)
  expect game.outcome() == :won and game.nudge_count() == 1
  expect not game.play(none)
}

test "a night without its shower ends the game, until that's taken back" {
  var game = Game(summer_puzzle())
  for _ in 0..3 { expect game.play(none) }
  expect game.outcome() == :missed(1)
  expect not game.play(none)
  game.rewind(2)
  expect game.outcome() == :playing and game.sky().month == :june
}

test "a shower that's a grain short doesn't keep the promise" {
  summer = summer_puzzle()
  nights = [Night { turn: 1, grains: 2 }] + summer.nights[1..]
  var game = Game(Puzzle { ..summer, nights })
  expect game.play(none)
  expect game.sky().shower() == 1 and game.outcome() == :missed(0)
}

test "a nudge at an empty stop is refused" {
  var game = Game(summer_puzzle())
  expect not game.play(Nudge { from: at(:brisk, 0), direction: :inward })
  expect game.turn() == 0
}

test "a sky past the last move is what waiting brings" {
  var game = Game(summer_puzzle())
  expect game.play(summer_nudge)
  later = game.sky_on(4)
  for _ in 0..3 { expect game.play(none) }
  expect game.sky() == later
}
