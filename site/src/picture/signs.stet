// The rings, the promised months and the tracks' names. They're laid out here, apart from any
// canvas, so that tests can read them. A ring has its stop, and the others make way.
import math { pi, tau }
import ../friends { Friend }
import ../rules/earth { Month }
import ../rules/puzzle { Puzzle }
import ../rules/rendezvous { rendezvous }
import ../rules/sky { Sky }
import ../rules/tracks { Place, Track }
import ./bodies { clump_radius, earth_size, giant_size }
import ./chart
import ./guides { arrow_radius, selection_radius }
import ./marks { Marks }
import ./motion { Motion }
import ./orrery { Scene }
import ./point { Point }

// This goes round the largest clump, and misses the number of one that's beside it.
pub const ring_radius = 28.0
pub const tag_radius = 23.0

// Dust that's in a night's ring is on course for it.
pub data Ring { at: Point, friend: Friend }

// Where the month of a night that's still to come is written.
pub data Tag { at: Point, month: Month, friend: Friend }

// A track's name, which runs along it, and whose middle is that far round.
pub data Name { track: Track, angle: F64 }

pub fn Name.at(self) -> Point { chart.center.orbit(chart.radius(@track) - 16.0, @angle) }

pub data Signs { rings: List<Ring>, tags: List<Tag>, names: List<Name> }

// While a month plays out, the words stay still, in places that are clear when it ends.
pub fn Signs.new(scene: Scene, marks: Marks) -> Signs {
  rings = rings_on(scene.puzzle, scene.turn, scene.sky)
  names = place_names(scene.sky, rings)
  taken =
    covered_by(scene, marks) + rings.map(it => it.outline()) + names.flat_map(it => it.letters())
  motion = scene.motion
    else return Signs { rings, tags: place_tags(scene.puzzle, scene.turn, taken), names }

  moving = rings_on(scene.puzzle, scene.turn - 1, motion.sky, months: motion.months())
  leaving = Motion { ..motion, seconds: 0.0 }.clumps().map(it => clump_circle(it.at, it.grains))
  Signs {
    rings: moving,
    tags: place_tags(scene.puzzle, scene.turn - 1, taken + leaving),

    // A ring can't go round a name, so that's left out as it goes by.
    names: names.filter(name => name.room(moving.map(it => it.whole())) >= 0.0),
  }
}

// `sky` is that of `turn`, and `months` is how long the rings have been traveling since.
fn rings_on(puzzle: Puzzle, turn: Int, sky: Sky, months: F64 = 0.0) -> List<Ring> {
  var rings = List<Ring>()
  for index, night in puzzle.nights {
    if night.turn <= turn { continue }
    place = rendezvous(sky, night.turn - turn) else continue
    rings.push(Ring { at: chart.place_point(place, months: months), friend: Friend.all[index] })
  }

  rings
}

// A part of the chart that's taken. If it's hollow, only its line is.
data Circle { at: Point, radius: F64, is_hollow: Bool = false }

const half_a_line = 2.5

// How far this is from touching any of the others, which is negative if it overlaps one.
fn Circle.room(self, others: [Circle]) -> F64 {
  var room = chart.size
  for other in others {
    gap = @at.distance_to(other.at) - other.radius
    room = min(room, if other.is_hollow { gap.abs() - half_a_line } else { gap })
  }

  room - @radius
}

fn clump_circle(at: Point, grains: Int) -> Circle { Circle { at, radius: clump_radius(grains) } }

fn month_circle(month: Month) -> Circle {
  Circle { at: chart.earth_point(month), radius: earth_size }
}

fn Ring.outline(self) -> Circle { Circle { at: @at, radius: ring_radius, is_hollow: true } }

fn Ring.whole(self) -> Circle { Circle { at: @at, radius: ring_radius + half_a_line } }

fn Name.letters(self) -> List<Circle> {
  middle = @at()
  List.filled_by(7, step => Circle {
    at: middle.orbit(13.0 * F64(step - 3), @angle + pi / 2.0),
    radius: 8.0,
  })
}

fn Name.room(self, others: [Circle]) -> F64 {
  @letters().map(it => it.room(others)).min() else panic("a name has letters")
}

// The first of the choices that has room, or else the one that comes nearest to it.
fn first_with_room<T: Copy>(choices: [T], room: fn(T) -> F64) -> T {
  if choices.first_where(it => room(it) >= 0.0) is some(found) { return found }
  choices.max_by(it => room(it)) else panic("there's always a choice")
}

// 0, 1, -1, 2, -2 and so on.
fn to_either_side(count: Size) -> List<F64> {
  List.filled_by(count, index => F64(if index % 2 == 1 { (index + 1) / 2 } else { -index / 2 }))
}

// Each name is as near to the foot of its track as there's room. Aiming doesn't move it.
fn place_names(sky: Sky, rings: [Ring]) -> List<Name> {
  taken = rings.map(it => it.whole())
    + sky.dust.map(it => clump_circle(chart.place_point(it.place), it.grains))
    + Month.all.map(month_circle)
  Track.all.map(track => {
    choices =
      to_either_side(61).map(step => Name { track, angle: pi + step * 12.0 / chart.radius(track) })
    first_with_room(choices, name => name.room(taken))
  })
}

// What a month mustn't be written on, even at its own crossing.
fn covered_by(scene: Scene, marks: Marks) -> List<Circle> {
  var taken = (marks.clumps + marks.landings).map(it => clump_circle(it.at, it.grains))
  taken.append(marks.arrows.map(it => Circle { at: it.at, radius: arrow_radius }))
  taken.push(month_circle(scene.sky.month))
  taken.push(Circle { at: chart.giant_point(scene.sky.giant), radius: giant_size })
  if scene.selected is some(place) {
    taken.push(Circle { at: chart.place_point(place), radius: selection_radius, is_hollow: true })
  }

  taken
}

// A month that's moved also keeps off the other months and the stops, so as not to pass for them.
const landmarks: List<Circle> = Month.all.map(month_circle)
  + Track.all.flat_map(track => List.filled_by(track.length, stop => {
    Circle { at: chart.place_point(Place { track, stop }), radius: 4.0 }
  }))

// A month is written on its crossing, or as near as there's room, for choice away from the sun.
fn place_tags(puzzle: Puzzle, turn: Int, take taken: List<Circle>) -> List<Tag> {
  var tags = List<Tag>()
  for index, night in puzzle.nights {
    if night.turn <= turn { continue }
    month = puzzle.month_on(night.turn)
    var spot = Circle { at: chart.earth_point(month), radius: tag_radius }
    if spot.room(taken) < 0.0 {
      spot = first_with_room(around(spot), it => min(it.room(taken), it.room(landmarks)))
    }

    taken.push(spot)
    tags.push(Tag { at: spot.at, month, friend: Friend.all[index] })
  }

  tags
}

fn around(home: Circle) -> List<Circle> {
  outward = chart.sun.angle_to(home.at)
  [52.0, 62.0, 72.0, 82.0, 92.0].flat_map(distance => {
    to_either_side(36)
      .map(step => Circle { ..home, at: home.at.orbit(distance, outward + step * tau / 36.0) })
  })
}
