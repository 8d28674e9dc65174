// The fixed stars.
import ./brush { Pen, disc, glow, rgb, white }
import ./point { Point }

// A number from 0 to 1 that looks random, but is the same in every frame. `aspect` gives one item
// several such numbers.
pub fn noise(item: Int, aspect: Int) -> F64 {
  ((F64(item) * 12.9898 + F64(aspect) * 78.233).sin() * 43758.5453).floor_mod(1.0)
}

const colors = [white, rgb(190, 210, 255), rgb(255, 226, 196)]

pub fn paint_stars(pen: Pen, width: F64, height: F64) {
  for star in 0..(width * height / 1700.0).to_int_clamped(0, 900) {
    at = Point { x: noise(star, 1) * width, y: noise(star, 2) * height }
    brightness = noise(star, 3).powi(7)
    color = colors[star % colors.size].faded(0.4 + 0.6 * brightness)
    disc(pen, at, 0.55 + 0.9 * brightness, color)
    if brightness > 0.7 { glow(pen, at, 6.0, color.faded(0.5)) }
  }
}

// `tilt` is how far it climbs for each unit that it goes to the right.
pub fn paint_milky_way(pen: Pen, width: F64, tilt: F64) {
  for cloud in 0..22 {
    color = if cloud % 3 == 0 { rgb(226, 160, 214) } else { rgb(136, 156, 255) }
    glow(pen, in_milky_way(cloud, width, tilt), 90.0 + 80.0 * noise(cloud, 8), color.faded(0.1))
  }

  for star in 0..500 {
    disc(pen, in_milky_way(star, width, tilt), 0.5, white.faded(0.6 * noise(star, 9)))
  }
}

fn in_milky_way(item: Int, width: F64, tilt: F64) -> Point {
  across = (noise(item, 5) - 0.5) * max(width, 900.0)
  Point {
    x: width / 2.0 + across,
    y: 190.0 - across * tilt + (noise(item, 6) - noise(item, 7)) * 75.0,
  }
}
