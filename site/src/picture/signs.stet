// The rings, the promised months and the tracks' names. They're laid out here, apart from any
// canvas, so that tests can read them.
import math { pi }
import ../friends { Friend }
import ../rules/earth { Month }
import ../rules/puzzle { Puzzle }
import ../rules/rendezvous { rendezvous }
import ../rules/sky { Sky }
import ../rules/tracks { Track }
import ./chart
import ./orrery { Scene }
import ./point { Point }

// Dust that's in a night's ring is on course for it.
pub data Ring { at: Point, radius: F64, friend: Friend }

// Where a promised night's month is written.
pub data Tag { at: Point, month: Month, friend: Friend }

// A track's name, whose middle is that far round it.
pub data Name { track: Track, angle: F64 }

pub fn Name.at(self) -> Point { chart.center.orbit(chart.radius(@track) - 16.0, @angle) }

pub data Signs { rings: List<Ring>, tags: List<Tag>, names: List<Name> }

pub fn Signs.new(scene: Scene) -> Signs {
  rings = match scene.motion {
    some(motion) => rings_on(scene.puzzle, scene.turn - 1, motion.sky, months: motion.months())
    none => rings_on(scene.puzzle, scene.turn, scene.sky)
  }

  var tags = List<Tag>()
  for index, night in scene.puzzle.nights {
    month = scene.puzzle.month_on(night.turn)
    tags.push(Tag { at: chart.earth_point(month), month, friend: Friend.all[index] })
  }

  Signs { rings, tags, names: Track.all.map(track => Name { track, angle: pi }) }
}

// The rings differ in size, in case two share a stop. `sky` is that of `turn`, and `months` is how
// long they've been traveling since.
fn rings_on(puzzle: Puzzle, turn: Int, sky: Sky, months: F64 = 0.0) -> List<Ring> {
  var rings = List<Ring>()
  for index, night in puzzle.nights {
    if night.turn <= turn { continue }
    place = rendezvous(sky, night.turn - turn) else continue
    at = chart.place_point(place, months: months)
    rings.push(Ring { at, radius: 28.0 + 3.0 * F64(index), friend: Friend.all[index] })
  }

  rings
}
