import ./levels

test "following the hints wins each charted level in par" {
  set_time_limit(120s)
  level = each(levels.charted)
  var game = Game(level.puzzle)
  while hint_for(game, level.par) is some(:play(move, nudges_left)) {
    expect game.nudge_count() + nudges_left == level.par
    expect game.play(move)
  }

  expect game.outcome() == :won and game.nudge_count() == level.par
}

// On the second level, the clump of 5 is beside its ring in October, two months in.
test "once the last chance has gone by, the hint is to go back to it" {
  var game = Game(levels.numbered(2).puzzle)
  for _ in 0..each(3, 4) { expect game.play(none) }
  expect hint_for(game, 1) == :go_back(2)
}
