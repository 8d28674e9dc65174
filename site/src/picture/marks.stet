// The numbers and arrows that a player plans by. They're laid out here, apart from any canvas, so
// that tests can read them.
import ../rules/dust { Clump }
import ../rules/sky { Nudge, Sky, journey }
import ../rules/tracks { Direction, Place }
import ./chart
import ./handles
import ./point { Point }

// A number that's this far from the middle of the largest clump can still be read.
const enough_room = 40.0

pub data Numeral { at: Point, grains: Int }

// Where a clump will travel this month.
pub data Course { path: List<Point>, is_selected: Bool }

pub data Fling { from: Point, to: Point }

// A button that plans a nudge. Its `heading` is measured as for `Point.orbit`.
pub data Arrow { at: Point, heading: F64 }

pub data Marks {
  clumps: List<Numeral>,
  earth_course: List<Point>,
  courses: List<Course>,
  flings: List<Fling>,
  landings: List<Numeral>,
  arrows: List<Arrow>,
}

pub fn Marks.new(sky: Sky, selected: Place?, nudge: Nudge?) -> Marks {
  var courses = List<Course>(), flings = List<Fling>()
  for clump in sky.dust {
    trip = journey(clump, nudge, sky.giant)
    path = course(months => chart.place_point(trip.start, months: months))
    courses.push(Course { path, is_selected: selected == clump.place })
    for piece in trip.flung_pieces() {
      flings.push(Fling { from: chart.place_point(trip.end), to: chart.place_point(piece.place) })
    }
  }

  clumps = sky.dust.map(clump => Numeral {
    at: planned_point(sky, clump.place, nudge),
    grains: clump.grains,
  })

  earth_course = course(months => chart.earth_point(sky.month, months: months))
  arrows = offered_arrows(sky, selected, nudge)
  bodies = clumps.map(it => it.at) + arrows.map(it => it.at) + [chart.earth_point(sky.month)]
  landings = place_landings(sky.flung_dust(nudge), bodies).landings
  Marks { clumps, earth_course, courses, flings, landings, arrows }
}

// `room` is that of the landing which has the least.
data Layout { landings: List<Numeral>, room: F64 }

// A landing is shown on its stop. If something is there now, it's beside that, on the same track.
// One's choice can crowd the next, and there are only a few, so this tries every way.
fn place_landings(flung: [Clump], taken: [Point]) -> Layout {
  clump = flung.first() else return Layout { landings: [], room: enough_room }
  layouts = ([chart.place_point(clump.place)] + chart.beside(clump.place)).map(at => {
    rest = place_landings(flung[1..], taken + [at])
    Layout {
      landings: [Numeral { at, grains: clump.grains }] + rest.landings,
      room: min(room_at(at, taken), rest.room),
    }
  })

  layouts.max_by(layout => layout.room) else panic("there are three spots")
}

// All the spots that have enough room score the same, so the first of them is chosen.
fn room_at(spot: Point, taken: [Point]) -> F64 {
  var room = enough_room
  for other in taken { room = min(room, spot.distance_to(other)) }
  room
}

// A month's path, which stops short of what's at either end.
fn course(position: fn(F64) -> Point) -> List<Point> {
  (start, end) = (position(0.0), position(1.0))
  List
    .filled_by(60, step => position(F64(step) / 60.0))
    .filter(point => point.distance_to(start) > 26.0 and point.distance_to(end) > 25.0)
}

// A clump that's about to be nudged takes the place of its arrow.
fn planned_point(sky: Sky, place: Place, nudge: Nudge?) -> Point {
  if nudge is some(planned) and planned.from == place {
    return handles.arrow_point(sky, planned) else panic("only legal nudges are planned")
  }

  chart.place_point(place)
}

// There's one for each nudge of the selected clump that isn't planned already.
fn offered_arrows(sky: Sky, selected: Place?, nudge: Nudge?) -> List<Arrow> {
  from = selected else return []
  Direction.all.filter(direction => nudge?.direction != direction).filter_map(direction => {
    at = try handles.arrow_point(sky, Nudge { from, direction })
    some(Arrow { at, heading: chart.place_point(from).angle_to(at) })
  })
}
