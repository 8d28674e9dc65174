// A position on a canvas, with y pointing down.
pub data Point { x: F64, y: F64 }
pub Point is vector

pub fn Point.distance_to(self, other: Point) -> F64 { (other.x - @x).hypot(other.y - @y) }

pub fn Point.toward(self, other: Point, share: F64) -> Point { self + (other - self) * share }

// The angle is in radians, counterclockwise from straight up, which is the way that dust travels.
pub fn Point.orbit(self, radius: F64, angle: F64) -> Point {
  Point { x: @x - radius * angle.sin(), y: @y - radius * angle.cos() }
}

pub fn Point.angle_to(self, other: Point) -> F64 { (@x - other.x).atan2(@y - other.y) }
