// Marks each promised night on the chart, in its friend's color.
import ./brush { Pen, disc, glow, ink, label, ring }
import ./signs { Ring, Tag }

pub fn paint_night(pen: Pen, tag: Tag) {
  glow(pen, tag.at, 52.0, tag.friend.color.faded(0.7))
  disc(pen, tag.at, 23.0, tag.friend.color)
  label(pen, tag.month.short_title(), tag.at, 17.0, ink)
}

pub fn paint_ring(pen: Pen, target: Ring) {
  disc(pen, target.at, target.radius, target.friend.color.faded(0.14))
  ring(pen, target.at, target.radius, target.friend.color, width: 3.0, dash: 5.0)
}
