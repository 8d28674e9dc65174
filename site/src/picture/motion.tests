import ../rules/giant { Giant }
import ../rules/helpers { at, clump_at }

test "a clump travels whole, and its pieces land where the rules put them" {
  sky = Sky(:march, Giant { stop: 0 }, [clump_at(:steady, 18, 5), clump_at(:brisk, 7, 1)])
  nudge = Nudge { from: at(:brisk, 7), direction: :inward }
  var motion = Motion(sky, nudge)
  motion.seconds = 0.5
  expect motion.clumps().map(clump => clump.grains) == [5, 1]

  motion.seconds = motion.duration()
  shown = motion.clumps()
  expect shown.map(clump => clump.grains) == [3, 2, 1]
  for index, clump in sky.after(nudge).dust {
    expect shown[index].at.distance_to(chart.place_point(clump.place)) < 0.001
  }
}
