import ./game { Game }
import ./solver { solve }

test "every level can be won in its par, and in no fewer nudges" {
  set_time_limit(120s)
  level = numbered(each(1..=40))
  expect solve(Game(level.puzzle), level.par)?.nudge_count() == level.par
}

test "no level comes round to a month twice, so a month's name is enough to tell a turn by" {
  set_time_limit(120s)
  expect numbered(each(1..=40)).puzzle.last_turn() < 12
}

// Stars and moves are saved by a level's number, so a change to the generator would misplace them.
test "the first made-up level is the one that players have already seen" {
  dust = [clump(:brisk, 5, 5), clump(:slow, 4, 8), clump(:brisk, 3, 3)]
  expect numbered(13).puzzle == Puzzle {
    start: Sky(:february, Giant { stop: 12 }, dust),
    nights: [night(5, 3), night(6, 3), night(10, 5)],
  }
}

test "sky 14 is the one that players have already seen" {
  dust = [clump(:brisk, 10, 4), clump(:slow, 23, 2), clump(:slow, 1, 2)]
  expect numbered(14).par == 4
  expect numbered(14).puzzle == Puzzle {
    start: Sky(:march, Giant { stop: 12 }, dust),
    nights: [night(3, 2), night(4, 4), night(5, 2)],
  }
}
