// Paints the whole chart.
import ../rules/sky { Sky }
import ./bodies
import ./brush { Pen }
import ./chart
import ./lanes

pub fn paint(pen: Pen, sky: Sky, seconds: F64) {
  _ = brush.prepare(pen, chart.size)
  lanes.paint_dust_tracks(pen)
  lanes.paint_giant_track(pen, sky.giant)
  bodies.paint_sun(pen, seconds)
  lanes.paint_earth_track(pen)
  bodies.paint_giant(pen, chart.giant_point(sky.giant))
  bodies.paint_earth(pen, chart.earth_point(sky.month))
  for clump in sky.dust {
    bodies.paint_clump(pen, chart.place_point(clump.place), clump.grains, seconds)
  }
}
