import ./helpers { at, clump_at }

expect Giant { stop: 29 }.advanced() == Giant { stop: 1 }

fn passed_stops(giant: Giant, track: Track) -> List<Int> {
  List.filled_by(track.length, stop => stop).filter(stop => giant.passes(at(track, stop)))
}

test "the giant passes the dust that's beside it or about to meet it, on the outer tracks" {
  halfway = Giant { stop: 15 }
  expect passed_stops(halfway, :slow) == [10, 11, 12]
  expect passed_stops(halfway, :steady) == [7, 8, 9, 10]
  expect passed_stops(halfway, :brisk).is_empty()
  expect passed_stops(halfway, :swift).is_empty()
}

test "its pull carries across the start of a track" {
  expect passed_stops(Giant { stop: 29 }, :slow) == [0, 1, 23]
}

test "a small clump is flung two tracks inward, whole" {
  expect fling(clump_at(:slow, 12, 3)) == [clump_at(:brisk, 7, 3)]
  expect fling(clump_at(:steady, 10, 1)) == [clump_at(:swift, 5, 1)]
}

test "a large clump is split between the inner tracks" {
  expect fling(clump_at(:slow, 12, 4)) == [clump_at(:brisk, 7, 2), clump_at(:swift, 5, 2)]
  expect fling(clump_at(:steady, 10, 7)) == [clump_at(:swift, 5, 4), clump_at(:brisk, 7, 3)]
}
