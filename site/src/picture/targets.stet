// Marks each promised night on the chart, in its friend's color.
import ../friends { Friend }
import ../rules/puzzle { Puzzle }
import ../rules/rendezvous { rendezvous }
import ../rules/sky { Sky }
import ./brush { Pen, disc, glow, ink, label, ring }
import ./chart

pub fn paint_nights(pen: Pen, puzzle: Puzzle) {
  for index, night in puzzle.nights {
    (month, color) = (puzzle.month_on(night.turn), Friend.all[index].color)
    at = chart.earth_point(month)
    glow(pen, at, 52.0, color.faded(0.7))
    disc(pen, at, 23.0, color)
    label(pen, month.short_title(), at, 17.0, ink)
  }
}

// Dust that's in a night's ring is on course for it. The rings differ in size, in case two share a
// stop. `sky` is that of `turn`, and `months` is how long they've been traveling since.
pub fn paint_rings(pen: Pen, puzzle: Puzzle, turn: Int, sky: Sky, months: F64 = 0.0) {
  for index, night in puzzle.nights {
    if night.turn <= turn { continue }
    place = rendezvous(sky, night.turn - turn) else continue
    (at, color) = (chart.place_point(place, months: months), Friend.all[index].color)
    radius = 28.0 + 3.0 * F64(index)
    disc(pen, at, radius, color.faded(0.14))
    ring(pen, at, radius, color, width: 3.0, dash: 5.0)
  }
}
