import ../rules/giant { Giant }
import ../rules/helpers { at, best_line, clump_at }
import ../rules/levels
import ../rules/solver { possible_nudges }
import ../rules/tracks { Track }

data Plan { sky: Sky, selected: Place?, nudge: Nudge? }

fn Plan.marks(self) -> Marks { Marks(@sky, @selected, @nudge) }

// All that a player can pick and aim, in each month of the level's best line.
fn plans_on(number: Int) -> List<Plan> {
  best_line(levels.numbered(number)).flat_map(game => {
    now = game.sky()
    [Plan { sky: now, selected: none, nudge: none }]
      + now.dust.map(clump => Plan { sky: now, selected: clump.place, nudge: none })
      + possible_nudges(now).map(nudge => Plan { sky: now, selected: nudge.from, nudge })
  })
}

fn stop_point(track: Track, stop: Int) -> Point { chart.place_point(at(track, stop)) }

fn numeral(track: Track, stop: Int, grains: Int) -> Numeral {
  Numeral { at: stop_point(track, stop), grains }
}

// Whether it starts beside `from`, ends beside `to`, and points that way.
fn leads(path: [Point], from: Point, to: Point) -> Bool {
  [first, .., tail, tip] = path else return false
  first.distance_to(from) < 33.0 and tip.orbit(28.0, tail.angle_to(tip)).distance_to(to) < 5.0
}

test "the first sky's marks, with the clump of 5 aimed into the giant's path" {
  from = at(:brisk, 11)
  shown = Marks(levels.numbered(1).puzzle.start, from, Nudge { from, direction: :outward })
  expect shown.clumps == [numeral(:steady, 1, 3), numeral(:steady, 16, 5), numeral(:swift, 1, 8)]
  expect shown.landings == [numeral(:swift, 9, 3), numeral(:brisk, 13, 2)]
  expect shown.flings
    == shown.landings.map(landing => Fling { from: stop_point(:steady, 18), to: landing.at })
  expect shown.arrows.map(arrow => arrow.at) == [stop_point(:swift, 8)]
}

test "a clump that's aimed at another waits halfway, so that both numbers show" {
  pair = Sky(:march, Giant { stop: 0 }, [clump_at(:swift, 5, 4), clump_at(:brisk, 7, 12)])
  from = at(:brisk, 7)
  halfway = stop_point(:brisk, 7).toward(stop_point(:swift, 5), 0.5)
  expect Marks(pair, from, Nudge { from, direction: :inward }).clumps
    == [numeral(:swift, 5, 4), Numeral { at: halfway, grains: 12 }]
}

test "each course leads to where its body will be, and each clump shows its grains" {
  for plan in plans_on(each(1..=40)) {
    (shown, month) = (plan.marks(), plan.sky.month)
    expect leads(shown.earth_course, chart.earth_point(month), chart.earth_point(month.plus(1)))
    expect shown.clumps.map(it => it.grains) == plan.sky.dust.map(it => Int(it.grains))
    expect shown.courses.size == plan.sky.dust.size
    for index, clump in plan.sky.dust {
      (trip, drawn) = (journey(clump, plan.nudge, plan.sky.giant), shown.courses[index])
      expect leads(drawn.path, chart.place_point(trip.start), chart.place_point(trip.end))
      expect drawn.is_selected == (plan.selected == clump.place)
    }
  }
}

test "each other nudge of the picked clump has an arrow, which points the way that it plans" {
  for plan in plans_on(each(1..=40)) {
    others = possible_nudges(plan.sky).filter(it => plan.selected == it.from and plan.nudge != it)
    arrows = plan.marks().arrows
    expect arrows.size == others.size
    for index, arrow in arrows {
      direction = others[index].direction
      expect handles.nearest(plan.sky, plan.selected, arrow.at) == :arrow(direction)
      tip = arrow.at.orbit(9.0, arrow.heading)
      points_out = chart.center.distance_to(tip) > chart.center.distance_to(arrow.at)
      expect points_out == (direction == :outward)
    }
  }
}
