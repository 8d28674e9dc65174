// A shower's meteors, which all stream away from one point in the sky, as real ones do.
import browser
import ./brush { Color, Pen, glow, rgb, white }
import ./point { Point }
import ./stars { noise }

const meteors_per_grain = 3

// A meteor burns for the first part of its life, and then its trail fades.
const life_seconds = 2.4
const burning_share = 0.45

// Its `age` goes from 0 to 1.
pub data Meteor { from: Point, to: Point, age: F64, width: F64 }

// Each one that dies is replaced, so the number in the sky follows the shower's strength.
pub fn in_flight(grains: Int, radiant: Point, spread: F64, seconds: F64) -> List<Meteor> {
  count = grains * meteors_per_grain
  List.filled_by(count, slot => {
    lives = seconds / life_seconds + (F64(slot) + 0.8 * noise(slot, 10)) / F64(count)
    id = lives.floor().to_int_clamped(0) % 100 * count + slot
    angle = 1.1 + 4.1 * noise(id, 11)
    near = 25.0 + spread * noise(id, 12)
    Meteor {
      from: radiant.orbit(near, angle),
      to: radiant.orbit(near * 1.5 + 90.0 + 90.0 * noise(id, 13), angle),
      age: lives.floor_mod(1.0),
      width: 1.1 + 2.0 * noise(id, 14).powi(4),
    }
  })
}

pub fn paint(pen: Pen, meteors: [Meteor], tint: Color) {
  pen.global_composite_operation = :lighter
  for index, meteor in meteors {
    paint_meteor(pen, meteor, if index % 2 == 0 { tint } else { rgb(160, 205, 255) })
  }

  pen.global_composite_operation = :source_over
}

fn paint_meteor(pen: Pen, meteor: Meteor, tint: Color) {
  flown = min(meteor.age / burning_share, 1.0)
  light = min((1.0 - meteor.age) / (1.0 - burning_share), 1.0).powi(2)
  head = meteor.from.toward(meteor.to, flown)
  thickness = meteor.width * flown.sqrt() * (0.4 + 0.5 * light)
  trail = pen.create_linear_gradient(meteor.from.x, meteor.from.y, head.x, head.y)
  trail.add_color_stop(0, tint.faded(0.0).css())
  trail.add_color_stop(0.65, tint.faded(0.8 * light).css())
  trail.add_color_stop(1, white.faded(light).css())
  pen.fill_style = trail
  pen.begin_path()
  pen.line_to(meteor.from.x, meteor.from.y)
  for turn in [-1.6, 0.0, 1.6] {
    corner = head.orbit(thickness, meteor.from.angle_to(meteor.to) + turn)
    pen.line_to(corner.x, corner.y)
  }

  pen.fill()
  flare = flown * light.powi(4)
  glow(pen, head, meteor.width * 12.0, tint.faded(0.6 * flare))
  glow(pen, head, meteor.width * 3.5, white.faded(flare))
}
