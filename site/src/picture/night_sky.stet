// Paints a shower as it's seen from the ground, in three layers. Only the middle one moves.
import browser
import ../friends { Friend }
import ../rules/earth { Month }
import ./brush { Color, Pen, rgb }
import ./hilltop
import ./meteors
import ./point { Point }
import ./stars { noise }

const height = 600.0

table horizon_color(month: Month) -> Color {
  :may or :june         => rgb(170, 112, 140)
  :july or :august      => rgb(120, 96, 176)
  :january or :february => rgb(76, 148, 164)
  else                  => rgb(84, 116, 184)
}

pub fn paint_background(pen: Pen, month: Month) {
  width = brush.prepare(pen, height)
  paint_air(pen, width, month)
  stars.paint_milky_way(pen, width, (F64(Int(month)) - 5.5) * 0.07 + 0.2)
  stars.paint_stars(pen, width, 420.0)
}

pub fn paint_shower(pen: Pen, month: Month, grains: Int, guest: Friend, seconds: F64) {
  width = brush.prepare(pen, height)
  meteors.paint(pen, shower(month, grains, width, seconds), guest.color)
}

fn shower(month: Month, grains: Int, width: F64, seconds: F64) -> List<meteors.Meteor> {
  radiant = Point { x: width * (0.35 + 0.3 * noise(Int(month), 30)), y: 75.0 }
  meteors.in_flight(grains, radiant, min(width * 0.3, 200.0), seconds)
}

pub fn paint_foreground(pen: Pen, guest: Friend) {
  hilltop.paint(pen, brush.prepare(pen, height), height, guest)
}

fn paint_air(pen: Pen, width: F64, month: Month) {
  air = pen.create_linear_gradient(0, 0, 0, 440)
  air.add_color_stop(0, "#040618")
  air.add_color_stop(0.5, "#0e1540")
  air.add_color_stop(0.78, "#252e68")
  air.add_color_stop(1, horizon_color(month).css())
  pen.fill_style = air
  pen.fill_rect(0, 0, width, height)
}
