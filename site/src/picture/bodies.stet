// The sun, the planets and the dust. `seconds` is the time on the clock that keeps them stirring.
import browser
import math { tau }
import ./brush { Color, Pen, disc, glow, ink, label, line, rgb, trace_circle, white }
import ./chart
import ./point { Point }

pub const dust_color = rgb(232, 240, 255)
pub const earth_color = rgb(96, 176, 255)
pub const giant_color = rgb(255, 146, 84)

// The planets' own radii, as opposed to those of their tracks.
pub const earth_size = 26.0
pub const giant_size = 36.0

// Turning by this much from each spark to the next spreads them evenly, like a sunflower's seeds.
const golden_angle = 2.39996

pub fn paint_sun(pen: Pen, seconds: F64) {
  glow(pen, chart.sun, 230.0, rgb(255, 170, 80).faded(0.22))
  glow(pen, chart.sun, 66.0 + 3.0 * seconds.sin(), rgb(255, 200, 100))
  disc(pen, chart.sun, 22.0, rgb(255, 224, 140))
  glow(pen, chart.sun, 34.0, white)
}

pub fn paint_earth(pen: Pen, at: Point) {
  radius = earth_size
  glow(pen, at, 58.0, earth_color.faded(0.7))
  disc(pen, at, radius, rgb(52, 132, 240))
  on_globe(pen, at, radius, () => {
    for (x, y, size) in [
      (-11.0, -9.0, 9.0), (-8.0, 2.0, 4.0), (-4.0, 11.0, 6.5), (16.0, -3.0, 8.0),
    ] {
      disc(pen, at + Point { x, y }, size, rgb(104, 208, 140))
    }

    disc(pen, at + Point { x: 3.0, y: -27.0 }, 10.0, white)
  })
}

pub fn paint_giant(pen: Pen, at: Point) {
  radius = giant_size
  glow(pen, at, 56.0, giant_color)
  disc(pen, at, radius, rgb(240, 184, 128))
  on_globe(pen, at, radius, () => {
    for (y, width) in [(-25.0, 5.0), (-11.0, 9.0), (5.0, 4.0), (19.0, 8.0)] {
      ends = [at + Point { x: -radius, y: y + 6.0 }, at + Point { x: radius, y: y - 6.0 }]
      line(pen, ends, rgb(196, 106, 62), width: width)
    }

    spot = [at + Point { x: 7.0, y: 10.0 }, at + Point { x: 14.0, y: 9.0 }]
    line(pen, spot, rgb(176, 62, 44), width: 10.0)
  })
}

// Keeps a planet's markings within its edge, and then shades the side that faces away from the sun.
fn on_globe(pen: Pen, at: Point, radius: F64, paint_markings: fn()) {
  pen.save()
  trace_circle(pen, at, radius)
  pen.clip()
  paint_markings()
  glow(pen, at.orbit(radius * 1.1, chart.sun.angle_to(at)), radius * 1.7, ink.faded(0.95))
  pen.restore()
}

pub fn clump_radius(grains: Int) -> F64 { 14.0 + 2.6 * F64(grains).sqrt() }

// A clump shows its number, and has that many grains swirling round it.
pub fn paint_clump(pen: Pen, at: Point, grains: Int, seconds: F64) {
  claim label(text: "{grains}") called

  radius = clump_radius(grains)
  glow(pen, at, radius * 2.6, dust_color.faded(0.6))
  for grain in 0..grains {
    shell = F64(grain % 3)
    angle = tau * F64(grain) / F64(grains) + 0.5 * seconds
    disc(pen, at.orbit(radius + 4.0 + 2.5 * shell, angle), 2.0, dust_color)
  }

  disc(pen, at, radius, dust_color)
  label(pen, "{grains}", at, 25.0, ink)
}

// A tail that tapers away behind a moving clump.
pub fn paint_wake(pen: Pen, wake: [Point], color: Color) {
  for index in 1..wake.size {
    share = F64(index) / F64(wake.size)
    line(pen, wake[index - 1..], color.faded(0.07), width: 26.0 * share)
  }
}

// Sparks fly from Earth while it's in the dust.
pub fn paint_sparks(pen: Pen, at: Point, seconds: F64) {
  for spark in 0..16 {
    age = (seconds * 0.7 + F64(spark) * 0.29).floor_mod(1.0)
    angle = F64(spark) * golden_angle
    ends = [at.orbit(28.0 + 30.0 * age, angle), at.orbit(34.0 + 42.0 * age, angle)]
    line(pen, ends, white.faded(1.0 - age), width: 2.5)
  }
}
