import ./helpers { at, best_line, storm_plan, summer_nudge }
import ./levels
import ./solver { possible_nudges }

test "following the hints wins each charted level in par" {
  set_time_limit(120s)
  level = each(levels.charted)
  var game = Game(level.puzzle)
  while hint_for(game, level.par, none) is some(:play(move, nudges_left)) {
    expect game.nudge_count() + nudges_left == level.par
    expect game.play(move)
  }

  expect game.outcome() == :won and game.nudge_count() == level.par
}

// On the second level, the clump of 5 is beside its ring in October, two months in.
test "once the last chance has gone by, the hint is to go back to it" {
  var game = Game(levels.numbered(2).puzzle)
  for _ in 0..each(3, 4) { expect game.play(none) }
  expect hint_for(game, 1, none) == :go_back(2)
}

test "a nudge that does no other harm still counts against par" {
  var game = Game(levels.numbered(1).puzzle)
  expect game.play(Nudge { from: at(:steady, 1), direction: :outward })
  expect game.play(Nudge { from: at(:slow, 2), direction: :inward })
  expect hint_for(game, 1, none) == :go_back(1)
}

test "after any one nudge off a charted level's best line, the hints still lead to a win in par" {
  set_time_limit(120s)
  level = each(levels.charted)
  var game = each(best_line(level))
  expect game.play(each(possible_nudges(game.sky())))

  // A spare nudge in the last month can win over par, and then there's nothing left to hint at.
  if game.outcome() == :won {
    expect hint_for(game, level.par, none) is none
    return
  }

  // The turn before was on the best line, so there's no call to go back further.
  if hint_for(game, level.par, none) is some(:go_back(turn)) {
    expect turn == game.turn() - 1
    game.rewind(turn)
  }

  var totals = List<Int>()
  while hint_for(game, level.par, none) is some(:play(move, nudges_left)) {
    totals.push(game.nudge_count() + nudges_left)
    expect game.play(move)
  }

  expect game.outcome() == :won and game.nudge_count() == level.par
  expect totals.all(total => total == level.par)
}

test "a hint replaces its own month's nudge, and only the last wait clears the later ones" {
  var plan = storm_plan()
  adopt(edit plan, 3, :go_back(1))
  expect plan == storm_plan()
  adopt(edit plan, 4, :play(none, 2))
  adopt(edit plan, 5, :play(summer_nudge, 1))
  expect plan.nudges[4..6] == [none, some(summer_nudge)]
  expect plan.nudges[6..] == storm_plan().nudges[6..]
  adopt(edit plan, 5, :play(none, 0))
  expect plan.nudges[..4] == storm_plan().nudges[..4] and plan.nudges[4..].all(it => it is none)
}

test "a hint for a month past a night that would be missed is the one for that night" {
  var plan = storm_plan()
  plan.set(2, none)
  expect hint_for(plan.played_to(each(5..=10)), 5, none) == :go_back(2)
}
