import ./game { Game }
import ./solver { solve }

test "every level can be won in its par, and in no fewer nudges" {
  set_time_limit(120s)
  level = numbered(each(1..=40))
  expect solve(Game(level.puzzle), level.par)?.nudge_count() == level.par
}

test "no level comes round to a month twice, so a month's name is enough to tell a turn by" {
  set_time_limit(120s)
  expect numbered(each(1..=40)).puzzle.last_turn() < 12
}
