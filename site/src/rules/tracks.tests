import ./helpers { at }

test "dust advances by its track's steps, and comes round to the start" {
  expect at(:swift, 8).advanced() == at(:swift, 1)
  expect at(:brisk, 12).advanced() == at(:brisk, 0)
  expect at(:steady, 5).advanced() == at(:steady, 7)
  expect at(:slow, 23).advanced() == at(:slow, 0)
}

test "a nudge lands on the nearest stop of the next track" {
  expect at(:swift, 3).nudged(:outward) == at(:brisk, 4)
  expect at(:brisk, 4).nudged(:outward) == at(:steady, 6)
  expect at(:slow, 23).nudged(:inward) == at(:steady, 19)
}

test "of two stops that are equally near, the one ahead is taken" {
  expect at(:slow, 3).nudged(:inward) == at(:steady, 3)
  expect at(:steady, 19).alongside(:swift) == at(:swift, 0)
}

test "dust can't be nudged off the tracks" {
  expect at(:swift, 0).nudged(:inward) is none
  expect at(:slow, 0).nudged(:outward) is none
}
