import ./helpers { at, clump_at }

// It's at the top of its track, where it passes stops 22, 23 and 0 of the Slow track.
const at_top = Giant { stop: 0 }

test "a nudge moves its own clump, which then goes at the new track's pace" {
  sky = Sky(:march, at_top, [clump_at(:brisk, 7, 2), clump_at(:brisk, 8, 3)])
  later = sky.after(Nudge { from: at(:brisk, 7), direction: :inward })
  expect later.dust == [clump_at(:swift, 8, 2), clump_at(:brisk, 10, 3)]
  expect later.month == :april and later.giant.stop == 2
}

test "a shower is as strong as all the grains that reach Earth's crossing" {
  sky = Sky(:june, at_top, [clump_at(:brisk, 1, 2), clump_at(:swift, 1, 3), clump_at(:slow, 1, 9)])
  expect sky.after(none).shower() == 2
  expect sky.after(Nudge { from: at(:swift, 1), direction: :outward }).shower() == 5
}

test "dust on a crossing makes no shower while Earth is elsewhere" {
  for month in Month.all {
    expected = if month == :august { 6 } else { 0 }
    expect Sky(month, at_top, [clump_at(:swift, 3, 6)]).shower() == expected
  }
}

test "dust that flies over the crossing without stopping makes no shower" {
  expect Sky(:july, at_top, [clump_at(:swift, 2, 6)]).after(none).shower() == 0
}

test "a nudge can dodge the giant" {
  sky = Sky(:march, at_top, [clump_at(:steady, 18, 5)])
  expect sky.after(none).dust == [clump_at(:swift, 0, 3), clump_at(:brisk, 0, 2)]
  dodge = Nudge { from: at(:steady, 18), direction: :inward }
  expect sky.after(dodge).dust == [clump_at(:brisk, 1, 5)]
}

test "a nudge needs a clump, and a track to put it on" {
  sky = Sky(:march, at_top, [clump_at(:slow, 4, 1)])
  expect sky.allows(Nudge { from: at(:slow, 4), direction: :inward })
  expect not sky.allows(Nudge { from: at(:slow, 4), direction: :outward })
  expect not sky.allows(Nudge { from: at(:slow, 5), direction: :inward })
}
