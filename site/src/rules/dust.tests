import ./helpers { clump_at }

expect gather([]).is_empty()

test "pieces stick together only if they share both a track and a stop" {
  pieces = [clump_at(:swift, 1, 2), clump_at(:brisk, 1, 4), clump_at(:swift, 1, 3)]
  expect gather(pieces) == [clump_at(:swift, 1, 5), clump_at(:brisk, 1, 4)]
}
