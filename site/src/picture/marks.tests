import ../helpers/picks { Pick, Spot, crowd_at, picks_in }
import ../helpers/pixels { stop_point }
import ../rules/earth { Month }
import ../rules/giant { Giant }
import ../rules/helpers { at, best_line, clump_at }
import ../rules/levels
import ../rules/solver { possible_nudges }
import ../rules/tracks { Track }
import ./bodies { clump_radius }

// Every pick and aim in each month of the level's best line.
fn picks_on(number: Int) -> List<Pick> {
  best_line(levels.numbered(number)).flat_map(game => picks_in(game.sky()))
}

fn numeral(track: Track, stop: Int, grains: Int) -> Numeral {
  Numeral { at: stop_point(track, stop), grains }
}

// Whether it starts beside `from`, ends beside `to`, and points that way.
fn leads(path: [Point], from: Point, to: Point) -> Bool {
  [first, .., tail, tip] = path else return false
  first.distance_to(from) < 33.0 and tip.orbit(28.0, tail.angle_to(tip)).distance_to(to) < 5.0
}

test "the first sky's marks, with the clump of 5 aimed into the giant's path" {
  from = at(:brisk, 11)
  shown = Marks(levels.numbered(1).puzzle.start, from, Nudge { from, direction: :outward })
  expect shown.clumps == [numeral(:steady, 1, 3), numeral(:steady, 16, 5), numeral(:swift, 1, 8)]
  expect shown.landings == [numeral(:swift, 9, 3), numeral(:brisk, 13, 2)]
  expect shown.flings
    == shown.landings.map(landing => Fling { from: stop_point(:steady, 18), to: landing.at })
  expect shown.arrows.map(arrow => arrow.at) == [stop_point(:swift, 8)]
}

test "a clump that's aimed at another waits beside it, on the side that it comes from" {
  (from, to, side) = each((at(:brisk, 4), at(:swift, 3), -1.0), (at(:brisk, 3), at(:swift, 2), 1.0))
  pair = Sky(:march, Giant { stop: 0 }, [
    Clump { place: to, grains: 4 },
    Clump { place: from, grains: 12 },
  ])
  [other, aimed] =
    Marks(pair, from, Nudge { from, direction: :inward }).clumps else panic("there are two clumps")
  beside = chart.center.orbit(190.0, chart.angle_of(to) + side * 44.0 / 190.0)
  expect other == numeral(:swift, to.stop, 4)
  expect aimed.grains == 12 and aimed.at.distance_to(beside) < 0.01
}

test "each course leads to where its body will be, and each clump shows its grains" {
  for pick in picks_on(each(1..=40)) {
    (shown, month) = (pick.marks(), pick.sky.month)
    expect leads(shown.earth_course, chart.earth_point(month), chart.earth_point(month.plus(1)))
    expect shown.clumps.map(it => it.grains) == pick.sky.dust.map(it => Int(it.grains))
    expect shown.courses.size == pick.sky.dust.size
    for index, clump in pick.sky.dust {
      (trip, drawn) = (journey(clump, pick.nudge, pick.sky.giant), shown.courses[index])
      expect leads(drawn.path, chart.place_point(trip.start), chart.place_point(trip.end))
      expect drawn.is_selected == (pick.selected == clump.place)
    }
  }
}

test "each other nudge of the picked clump has an arrow, which points the way that it plans" {
  for pick in picks_on(each(1..=40)) {
    others = possible_nudges(pick.sky).filter(it => pick.selected == it.from and pick.nudge != it)
    arrows = pick.marks().arrows
    expect arrows.size == others.size
    for index, arrow in arrows {
      direction = others[index].direction
      expect handles.nearest(pick.sky, pick.selected, arrow.at) == :arrow(direction)
      tip = arrow.at.orbit(9.0, arrow.heading)
      points_out = chart.center.distance_to(tip) > chart.center.distance_to(arrow.at)
      expect points_out == (direction == :outward)
    }
  }
}

test "pieces that will land on the same stop are shown as one" {
  pair = Sky(:march, Giant { stop: 15 }, [clump_at(:slow, 11, 3), clump_at(:steady, 8, 5)])
  expect Marks(pair, none, none).landings == [numeral(:brisk, 7, 5), numeral(:swift, 5, 3)]
}

// Earth is painted over the landings, but under the clumps.
fn can_all_be_read(pick: Pick) -> Bool {
  shown = pick.marks()
  numerals = shown.clumps + shown.landings
  shown.landings.all(landing => is_clear(landing, chart.earth_point(pick.sky.month), 26.0))
    and every index, number in numerals {
      others = numerals[..index] + numerals[index + 1..]
      others.all(other => is_clear(number, other.at, clump_radius(other.grains)))
        and shown.arrows.all(arrow => is_clear(number, arrow.at, 19.0))
    }
}

fn is_clear(number: Numeral, disc: Point, radius: F64) -> Bool {
  number.at.distance_to(disc) > radius + 12.0
}

test "every number can be read, along each best line" {
  for pick in picks_on(each(1..=40)) { expect can_all_be_read(pick) }
}

test "every number can be read, however the dust is crowded together" (
  month: Month,
  planet: Giant,
  around: Place,
  spots: [Spot; 6],
) {
  for pick in picks_in(Sky(month, planet, crowd_at(around, spots))) { expect can_all_be_read(pick) }
}

test "the landings are where the month really puts the flung dust, grain for grain" {
  places = Track.all.flat_map(track => List.filled_by(track.length, stop => at(track, stop)))
  for pick in picks_on(each(1..=40)) {
    now = pick.sky
    caught = now.dust.filter(clump => journey(clump, pick.nudge, now.giant).is_flung)
    landed = Sky(now.month, now.giant, caught).after(pick.nudge).dust
    landings = pick.marks().landings
    expect landings.map(it => it.grains) == landed.map(it => Int(it.grains))
    for index, landing in landings {
      nearest = places.min_by(place => chart.place_point(place).distance_to(landing.at))
      expect nearest == landed[index].place
    }
  }
}

// The third sky can come to this in May.
test "two clumps on the outer tracks can both be read, as one is picked and aimed at the other" {
  pair = Sky(:may, Giant { stop: 16 }, [clump_at(:steady, 1, 6), clump_at(:slow, 1, 5)])
  from = at(:steady, 1)
  [aimed, other] =
    Marks(pair, from, Nudge { from, direction: :outward }).clumps else panic("there are two clumps")
  expect is_clear(aimed, other.at, clump_radius(other.grains))
  expect is_clear(other, aimed.at, clump_radius(aimed.grains))

  picked = Marks(pair, from, none)
  expect picked.arrows.all(arrow => picked.clumps.all(clump => is_clear(clump, arrow.at, 19.0)))
}

test "a landing that's between an arrow and another landing can be read" {
  dust = [
    clump_at(:brisk, 0, 1), clump_at(:slow, 23, 1), clump_at(:slow, 22, 1), clump_at(:brisk, 13, 1),
    clump_at(:steady, 18, 2),
  ]

  crowd = Sky(:april, Giant { stop: 0 }, dust)
  expect can_all_be_read(Pick { sky: crowd, selected: at(:steady, 18), nudge: none })
}
