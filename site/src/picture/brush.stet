// The few shapes that every picture here is made of.
import browser
import math { pi, tau }
import ./point { Point }

pub type Pen = CanvasRenderingContext2D

pub data Color { red: Int, green: Int, blue: Int, alpha: F64 = 1.0 }

pub fn rgb(red: Int, green: Int, blue: Int) -> Color { Color { red, green, blue } }

pub const white = rgb(255, 255, 255)
pub const ink = rgb(10, 13, 34)

pub fn Color.faded(self, share: F64) -> Color { Color { ..self, alpha: @alpha * share } }

pub fn Color.css(self) -> Text { "rgb({@red} {@green} {@blue} / {@alpha})" }

pub fn disc(pen: Pen, at: Point, radius: F64, color: Color) {
  pen.fill_style = color.css()
  trace_circle(pen, at, radius)
  pen.fill()
}

pub fn ring(pen: Pen, at: Point, radius: F64, color: Color, width: F64 = 1.5, dash: F64 = 0.0) {
  trace_circle(pen, at, radius)
  stroke(pen, color, width, dash)
}

pub fn line(pen: Pen, points: [Point], color: Color, width: F64 = 1.5, dash: F64 = 0.0) {
  pen.begin_path()
  for point in points { pen.line_to(point.x, point.y) }
  stroke(pen, color, width, dash)
}

pub fn polygon(pen: Pen, corners: [Point], color: Color) {
  pen.fill_style = color.css()
  pen.begin_path()
  for corner in corners { pen.line_to(corner.x, corner.y) }
  pen.fill()
}

pub fn glow(pen: Pen, at: Point, radius: F64, color: Color) {
  light = pen.create_radial_gradient(at.x, at.y, 0, at.x, at.y, radius)
  light.add_color_stop(0, color.css())
  light.add_color_stop(0.4, color.faded(0.35).css())
  light.add_color_stop(1, color.faded(0.0).css())
  pen.fill_style = light
  trace_circle(pen, at, radius)
  pen.fill()
}

// The part of a round band that lies between two angles, which are measured as for `Point.orbit`.
pub fn band(pen: Pen, center: Point, edges: (F64, F64), from: F64, to: F64, color: Color) {
  (inner, outer) = edges
  pen.begin_path()
  pen.arc(center.x, center.y, (inner + outer) / 2.0, -pi / 2.0 - to, -pi / 2.0 - from)
  pen.line_cap = :butt
  stroke(pen, color, outer - inner, 0.0)
  pen.line_cap = :round
}

pub fn label(pen: Pen, text: Str, at: Point, size: F64, color: Color) {
  pen.font = "600 {size}px system-ui, Arial, sans-serif"
  pen.text_align = :center
  pen.fill_style = color.css()
  pen.fill_text(text, at.x, at.y + size * 0.36)
}

pub fn trace_circle(pen: Pen, at: Point, radius: F64) {
  pen.begin_path()
  pen.arc(at.x, at.y, radius, 0, tau)
}

fn stroke(pen: Pen, color: Color, width: F64, dash: F64) {
  pen.stroke_style = color.css()
  pen.line_width = width
  pen.set_line_dash([dash, dash * 1.6])
  pen.stroke()
}

// Gives the canvas a pixel for each of the screen's, wipes it, and scales its pen so that it's
// `height` units high. It returns the width in those units.
pub fn prepare(pen: Pen, height: F64) -> F64 {
  canvas = pen.canvas
  (across, down) = (pixels(F64(canvas.client_width)), pixels(F64(canvas.client_height)))
  if canvas.width != across or canvas.height != down {
    canvas.width = across
    canvas.height = down
  }

  scale = F64(down) / height
  pen.reset_transform()
  pen.clear_rect(0, 0, across, down)
  pen.scale(scale, scale)
  pen.line_cap = :round
  pen.line_join = :round
  F64(across) / scale
}

fn pixels(length: F64) -> Int { (length * window.device_pixel_ratio).to_int_clamped(1) }

// An arrowhead at `tip`, which points away from `tail`.
pub fn arrowhead(pen: Pen, tail: Point, tip: Point, color: Color, width: F64 = 2.5) {
  back = tip.angle_to(tail)
  line(pen, [tip.orbit(11.0, back - 0.65), tip, tip.orbit(11.0, back + 0.65)], color, width: width)
}
