// Marks each promised night on the chart, in its friend's color.
import ../friends { Friend }
import ../rules/puzzle { Puzzle }
import ./brush { Pen, disc, glow, ink, label, line, ring }
import ./chart
import ./point { Point }
import ./signs { Ring, Signs, Tag, ring_radius, tag_radius }

// All of this may be covered. A night that has come has no tag, so its month is written here.
pub fn paint_nights(pen: Pen, puzzle: Puzzle, shown: Signs) {
  for index, night in puzzle.nights {
    (month, friend) = (puzzle.month_on(night.turn), Friend.all[index])
    at = chart.earth_point(month)
    glow(pen, at, 52.0, friend.color.faded(0.7))
    disc(pen, at, tag_radius, friend.color)
    match shown.tags.first_where(tag => tag.friend == friend) {
      some(tag) => line(pen, [at, tag.at], friend.color, width: 4.0)
      none => label(pen, month.short_title(), at, 17.0, ink)
    }
  }

  for target in shown.rings {
    disc(pen, target.at, ring_radius, target.friend.color.faded(0.14))
  }
}

// One that's beside its crossing has another shape, so that it isn't taken for the crossing.
pub fn paint_tag(pen: Pen, tag: Tag) {
  if tag.at == chart.earth_point(tag.month) {
    disc(pen, tag.at, tag_radius, tag.friend.color)
  } else {
    half = Point { x: tag_radius - 12.0, y: 0.0 }
    line(pen, [tag.at - half, tag.at + half], tag.friend.color, width: 24.0)
  }

  label(pen, tag.month.short_title(), tag.at, 17.0, ink)
}

// The dashes have a dark edge, so that they show on Earth and on the dust.
pub fn paint_rings(pen: Pen, rings: [Ring]) {
  for target in rings {
    ring(pen, target.at, ring_radius, ink, width: 5.0, dash: 5.0)
  }

  for target in rings {
    ring(pen, target.at, ring_radius, target.friend.color, width: 3.0, dash: 5.0)
  }
}
