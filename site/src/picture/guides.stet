// Paints the marks that help with planning a move.
import ../rules/tracks { Place }
import ./bodies { clump_radius, dust_color, earth_color, giant_color }
import ./brush { Color, Pen, arrowhead, disc, ink, label, line, rgb, ring, white }
import ./chart
import ./marks { Arrow, Marks, Numeral }
import ./point { Point }

pub const selection_radius = 26.0
pub const arrow_radius = 18.0

// Shows where Earth and each clump will go this month.
pub fn paint_courses(pen: Pen, marks: Marks) {
  paint_course(pen, marks.earth_course, earth_color)
  for course in marks.courses {
    paint_course(pen, course.path, dust_color.faded(if course.is_selected { 1.0 } else { 0.45 }))
  }

  for fling in marks.flings {
    line(pen, [fling.from, fling.to], giant_color, width: 2.5, dash: 4.0)
  }

  for landing in marks.landings { paint_landing(pen, landing) }
}

fn paint_course(pen: Pen, path: [Point], color: Color) {
  line(pen, path, color, width: 2.5, dash: 4.0)
  if path is [.., tail, tip] { arrowhead(pen, tail, tip, color) }
}

fn paint_landing(pen: Pen, landing: Numeral) {
  claim label(text: "{landing.grains}") called

  radius = clump_radius(landing.grains)
  disc(pen, landing.at, radius, ink)
  ring(pen, landing.at, radius, giant_color, width: 2.0)
  label(pen, "{landing.grains}", landing.at, 19.0, giant_color)
}

// Rings the selected clump's stop, more faintly once it's planned to leave.
pub fn paint_selection(pen: Pen, from: Place, is_leaving: Bool) {
  color = white.faded(if is_leaving { 0.4 } else { 1.0 })
  ring(pen, chart.place_point(from), selection_radius, color, width: 3.0)
}

pub fn paint_arrow(pen: Pen, arrow: Arrow) {
  (tail, tip) = (arrow.at.orbit(-9.0, arrow.heading), arrow.at.orbit(9.0, arrow.heading))
  disc(pen, arrow.at, arrow_radius, rgb(96, 108, 232))
  ring(pen, arrow.at, arrow_radius, white, width: 2.0)
  line(pen, [tail, tip], white, width: 3.0)
  arrowhead(pen, tail, tip, white, width: 3.0)
}
