// The marks that help with planning a move.
import ../rules/dust { Clump }
import ../rules/sky { Nudge, Sky, journey }
import ../rules/tracks { Direction, Place }
import ./bodies { clump_radius, dust_color, earth_color, giant_color }
import ./brush { Color, Pen, arrowhead, disc, ink, label, line, rgb, ring, white }
import ./chart
import ./handles
import ./point { Point }

// Shows where Earth and each clump will go this month.
pub fn paint_courses(pen: Pen, sky: Sky, selected: Place?, nudge: Nudge?) {
  paint_course(pen, earth_color, months => chart.earth_point(sky.month, months: months))
  for clump in sky.dust {
    trip = journey(clump, nudge, sky.giant)
    strength = if selected == clump.place { 1.0 } else { 0.45 }
    paint_course(
      pen,
      dust_color.faded(strength),
      months => chart.place_point(trip.start, months: months),
    )
    if trip.is_flung {
      for piece in trip.pieces { paint_fling(pen, trip.end, piece) }
    }
  }
}

// A dotted arrow along a month's path, which stops short of what's at either end.
fn paint_course(pen: Pen, color: Color, position: fn(F64) -> Point) {
  (start, end) = (position(0.0), position(1.0))
  path = List
    .filled_by(60, step => position(F64(step) / 60.0))
    .filter(point => point.distance_to(start) > 26.0 and point.distance_to(end) > 25.0)
  line(pen, path, color, width: 2.5, dash: 4.0)
  if path is [.., tail, tip] { arrowhead(pen, tail, tip, color) }
}

fn paint_fling(pen: Pen, from: Place, piece: Clump) {
  (landing, radius) = (chart.place_point(piece.place), clump_radius(piece.grains))
  line(pen, [chart.place_point(from), landing], giant_color, width: 2.5, dash: 4.0)
  disc(pen, landing, radius, ink)
  ring(pen, landing, radius, giant_color, width: 2.0)
  label(pen, "{piece.grains}", landing, 19.0, giant_color)
}

// Rings the selected clump's stop, and offers an arrow for each nudge that isn't planned already.
pub fn paint_selection(pen: Pen, sky: Sky, from: Place, nudge: Nudge?) {
  ring(
    pen,
    chart.place_point(from),
    26.0,
    white.faded(if nudge is none { 1.0 } else { 0.4 }),
    width: 3.0,
  )
  for direction in Direction.all {
    if nudge?.direction == direction { continue }
    at = handles.arrow_point(sky, Nudge { from, direction }) else continue
    heading = chart.place_point(from).angle_to(at)
    (tail, tip) = (at.orbit(-9.0, heading), at.orbit(9.0, heading))
    disc(pen, at, 18.0, rgb(96, 108, 232))
    ring(pen, at, 18.0, white, width: 2.0)
    line(pen, [tail, tip], white, width: 3.0)
    arrowhead(pen, tail, tip, white, width: 3.0)
  }
}
