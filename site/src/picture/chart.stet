// Where the tracks and their stops lie on the square chart of the solar system.
import math { tau }
import ../rules/earth { Month, crossing }
import ../rules/giant { Giant }
import ../rules/tracks { Place, Track }
import ./point { Point }

pub const size = 1000.0
pub const center = Point { x: 500.0, y: 500.0 }

// Earth circles the sun. The other tracks swing in close to it, and far out on the other side.
const sun_offset = 131.0
pub const sun = Point { x: center.x, y: center.y - sun_offset }
pub const earth_radius = 262.0
pub const giant_radius = 444.0

// Each track is just large enough that its crossings fall exactly on Earth's circle.
const radii: List<F64> = Track.all.map(track => {
  shared =
    Month.all.filter_map(month => crossing(month)?.place).first_where(it => it.track == track)
  angle = angle_of(shared else panic("Earth crosses every track"))
  sun_offset * angle.cos() + (earth_radius.powi(2) - (sun_offset * angle.sin()).powi(2)).sqrt()
})

pub fn radius(track: Track) -> F64 { radii[Int(track)] }

// A track is drawn as a band, which reaches halfway to its neighbors.
pub fn edges(track: Track) -> (F64, F64) {
  middle = radius(track)
  inner = radii.get(Int(track) - 1) else (middle - 60.0)
  outer = radii.get(Int(track) + 1) else (middle + 50.0)
  ((inner + middle) / 2.0, (middle + outer) / 2.0)
}

pub fn stop_angle(track: Track) -> F64 { tau / F64(track.length) }

pub fn angle_of(place: Place) -> F64 { F64(place.stop) * stop_angle(place.track) }

// The points on a stop's track that are just behind it and just ahead. Each is clear of the largest
// clump on that stop, and less than half the way to the next.
pub fn beside(place: Place) -> List<Point> {
  distance = radius(place.track)
  [-44.0, 44.0].map(along => center.orbit(distance, angle_of(place) + along / distance))
}

// In these three, `months` is how long the body has been traveling since it left the stop.
pub fn place_point(place: Place, months: F64 = 0.0) -> Point {
  traveled = months * F64(place.track.steps) * stop_angle(place.track)
  center.orbit(radius(place.track), angle_of(place) + traveled)
}

pub fn giant_point(planet: Giant, months: F64 = 0.0) -> Point {
  stop = F64(planet.stop) + months * F64(giant.steps)
  center.orbit(giant_radius, -tau * stop / F64(giant.track_length))
}

pub fn earth_point(month: Month, months: F64 = 0.0) -> Point {
  stride = (earth_angle(month.plus(1)) - earth_angle(month)).floor_mod(tau)
  sun.orbit(earth_radius, earth_angle(month) + months * stride)
}

// The months that have no crossing are spaced evenly, with March and April on either side of the
// top.
fn earth_angle(month: Month) -> F64 {
  shared = crossing(month) else return (F64(Int(month)) - 2.5) * tau / 12.0
  sun.angle_to(place_point(shared.place))
}
