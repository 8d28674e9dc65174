// The land under the night sky, with the stargazer and the three friends.
import ../friends { Friend }
import ./brush { Color, Pen, disc, glow, line, polygon, rgb }
import ./point { Point }
import ./stars { noise }

const shadow = rgb(4, 6, 16)
const lamplight = rgb(255, 184, 96)
const summit = 452.0

pub fn paint(pen: Pen, width: F64, height: F64, guest: Friend) {
  middle = width / 2.0
  paint_land(pen, width, height, rgb(34, 42, 88), x => 408.0 + ridge(x - middle, 1.0))
  paint_land(pen, width, height, rgb(21, 27, 62), x => 452.0 + 0.6 * ridge(x - middle, 4.0))
  paint_land(pen, width, height, shadow, x => on_hill(middle, x - middle).y)
  for tree in 0..36 {
    side = if tree % 2 == 0 { 1.0 } else { -1.0 }
    offset = 230.0 + 16.0 * F64(tree) + 24.0 * noise(tree, 20)
    paint_pine(pen, on_hill(middle, side * offset), 0.2 * offset + 55.0 * noise(tree, 21))
  }

  paint_tent(pen, on_hill(middle, -190.0))
  for index, friend in Friend.all {
    paint_person(pen, on_hill(middle, -72.0 + 33.0 * F64(index)), friend.color, friend == guest)
  }

  paint_person(pen, on_hill(middle, 46.0), rgb(150, 170, 255), false)
  paint_telescope(pen, on_hill(middle, 80.0))
}

fn ridge(x: F64, phase: F64) -> F64 {
  26.0 * (x / 140.0 + phase).sin().abs()
    - 22.0 * (x / 260.0).sin().powi(2)
    + 7.0 * (x / 37.0 + phase).sin()
    + 2.0 * (x / 11.0).sin()
}

fn on_hill(middle: F64, offset: F64) -> Point {
  Point { x: middle + offset, y: summit + 58.0 * (1.0 - (-(offset / 330.0).powi(2)).exp()) }
}

fn paint_land(pen: Pen, width: F64, height: F64, color: Color, skyline: fn(F64) -> F64) {
  var corners =
    List.filled_by(161, step => width * F64(step) / 160.0).map(x => Point { x, y: skyline(x) })
  corners.extend([Point { x: width, y: height }, Point { x: 0.0, y: height }])
  polygon(pen, corners, color)
}

// Points that are given by how far they are to the right of `foot`, and how far above it.
fn above(foot: Point, offsets: [(F64, F64)]) -> List<Point> {
  offsets.map(((right, up)) => Point { x: foot.x + right, y: foot.y - up })
}

fn paint_pine(pen: Pen, foot: Point, height: F64) {
  for tier in 0..7 {
    (base, half) = (height * F64(tier) / 8.5 - 4.0, height * (0.2 - 0.025 * F64(tier)))
    polygon(pen, above(foot, [(-half, base), (0.0, base + height * 0.3), (half, base)]), shadow)
  }
}

fn paint_tent(pen: Pen, foot: Point) {
  glow(pen, Point { ..foot, y: foot.y - 10.0 }, 75.0, lamplight.faded(0.35))
  polygon(
    pen,
    above(foot, [(-42.0, -8.0), (-22.0, 27.0), (6.0, 32.0), (-14.0, -9.0)]),
    rgb(168, 92, 50),
  )
  polygon(pen, above(foot, [(-15.0, -9.0), (6.0, 32.0), (30.0, -6.0)]), rgb(232, 146, 70))
  polygon(pen, above(foot, [(0.0, -8.0), (6.0, 22.0), (15.0, -7.0)]), rgb(255, 226, 160))
}

// The friend whose night it is throws up their arms.
fn paint_person(pen: Pen, foot: Point, scarf: Color, is_cheering: Bool) {
  for side in [-1.0, 1.0] {
    (elbow, hand) = if is_cheering { (48.0, 60.0) } else { (31.0, 22.0) }
    reach = side * (if is_cheering { 13.0 } else { 8.5 })
    line(
      pen,
      above(foot, [(side * 5.5, 40.0), (reach, elbow), (reach * 1.1, hand)]),
      shadow,
      width: 4.0,
    )
    line(pen, above(foot, [(side * 4.5, 0.0), (side * 3.0, 24.0)]), shadow, width: 5.5)
  }

  line(pen, above(foot, [(0.0, 25.0), (0.0, 37.0)]), shadow, width: 13.5)
  disc(pen, Point { ..foot, y: foot.y - 50.5 }, 5.8, shadow)
  line(pen, above(foot, [(-3.5, 44.0), (3.5, 44.0), (4.5, 36.0)]), scarf.faded(0.85), width: 2.8)
}

fn paint_telescope(pen: Pen, foot: Point) {
  for leg in [-13.0, 2.0, 13.0] {
    line(pen, above(foot, [(leg, -3.0), (0.0, 38.0)]), shadow, width: 2.2)
  }

  line(pen, above(foot, [(-18.0, 31.0), (0.0, 42.0)]), shadow, width: 3.0)
  polygon(pen, above(foot, [(-14.0, 37.0), (21.0, 62.0), (27.0, 53.0), (-10.0, 31.0)]), shadow)
}
