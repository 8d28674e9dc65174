// The things on the chart that can be pressed.
import ../rules/sky { Nudge, Sky }
import ../rules/tracks { Direction, Place }
import ./chart
import ./point { Point }

// This is generous, since a clump is only a fingertip wide on a phone.
const reach = 56.0

// A clump has to be dragged this far across the tracks to count as nudged.
const drag_distance = 22.0

pub type Handle = clump(Place) | arrow(Direction)

// A nudge's arrow is on the stop that it leads to. If there's a clump there already, it's beside
// that, on the nearer side, so that both can be read and pressed.
pub fn arrow_point(sky: Sky, nudge: Nudge) -> Point? {
  landing = try nudge.from.nudged(nudge.direction)
  if sky.clump_at(landing) is none { return chart.place_point(landing) }
  chart.beside(landing).min_by(spot => spot.distance_to(chart.place_point(nudge.from)))
}

pub fn nearest(sky: Sky, selected: Place?, to: Point) -> Handle? {
  var found = sky.dust.map(clump => (Handle.clump(clump.place), chart.place_point(clump.place)))
  if selected is some(from) {
    for direction in Direction.all {
      found.push((:arrow(direction), arrow_point(sky, Nudge { from, direction }) else continue))
    }
  }

  (handle, at) = try found.min_by(((_, point)) => point.distance_to(to))
  if at.distance_to(to) <= reach { handle } else { none }
}

pub fn drag_direction(from: Point, to: Point) -> Direction? {
  outward = chart.center.distance_to(to) - chart.center.distance_to(from)
  if outward.abs() < drag_distance { return none }
  if outward > 0.0 { :outward } else { :inward }
}

// Where a drag would have begun, to have made this nudge by the time that it got to `point`.
pub fn drag_origin(point: Point, nudge: Nudge) -> Point {
  landing = nudge.from.nudged(nudge.direction) else panic("only a legal nudge has an arrow")
  back = chart.radius(nudge.from.track) - chart.radius(landing.track)
  point.orbit(back, chart.center.angle_to(point))
}
