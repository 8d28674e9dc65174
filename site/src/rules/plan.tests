import ./helpers { at, storm_plan, summer_nudge, summer_puzzle }

fn Plan.promised_showers(self) -> List<Int> {
  @game.puzzle.nights.map(night => @forecast().sky_on(night.turn).shower())
}

test "a plan is forecast before any of it is played, and then plays out that way" {
  var plan = storm_plan()
  forecast = plan.forecast()
  expect plan.promised_showers() == [16, 8, 8]
  expect plan.game.turn() == 0 and plan.planned_count() == 5
  for _ in 0..10 { expect plan.play() }
  expect plan.game == forecast and plan.game.outcome() == :won
  expect plan.game.nudge_count() == 5 and plan.planned_count() == 0
  expect not plan.play()
}

test "a nudge with no dust on its stop is idle, until dust returns" {
  var plan = storm_plan()
  june = plan.nudge_on(4)
  plan.set(4, none)
  expect plan.planned_count() == 1 and plan.promised_showers() == [0, 0, 0]
  plan.set(4, june)
  expect plan == storm_plan()
}

test "a nudge moves whatever clump is on its stop, even after a night that would be missed" {
  var plan = storm_plan()
  plan.set(2, none)
  expect plan.planned_count() == 4 and plan.promised_showers() == [4, 2, 2]
  for _ in 0..5 { expect plan.play() }
  expect plan.game.outcome() == :missed(0) and not plan.play()
  expect plan.game.nudge_count() == 1 and plan.planned_count() == 3
}

test "going back plans the nudges that were made, but not an idle one whose month was played" {
  var plan = Plan(Game(summer_puzzle()))
  idle = Nudge { from: at(:slow, 9), direction: :inward }
  plan.set(0, summer_nudge)
  plan.set(1, idle)
  plan.set(3, idle)
  expect plan.play() and plan.play()
  expect plan.nudge_on(0) is none and plan.game.nudge_count() == 1
  plan.rewind(0)
  expect plan.nudges == [some(summer_nudge), none, none, some(idle)]
  expect plan.game.nudge_count() == 0 and plan.planned_count() == 1
}

test "playing toward a month stops there, or at each night on the way" {
  var plan = storm_plan()
  expect plan.play_toward(4) is none and plan.game.turn() == 4
  expect plan.game.nudge_count() == 1 and plan.planned_count() == 4
  for index, night in [5, 6, 10] {
    expect plan.play_toward(10) == index and plan.game.turn() == night
  }

  expect plan.game == storm_plan().forecast()
}

test "playing toward a month stops at a missed night, which isn't given as kept" {
  var plan = storm_plan()
  plan.set(2, none)
  expect plan.play_toward(10) is none and plan.game.turn() == 5
  expect plan.game.outcome() == :missed(0) and plan.planned_count() == 3
}
