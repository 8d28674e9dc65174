// Paints the whole chart.
import ../rules/puzzle { Puzzle }
import ../rules/sky { Nudge, Sky }
import ../rules/tracks { Place }
import ./bodies
import ./brush { Pen }
import ./chart
import ./guides
import ./handles
import ./lanes
import ./point { Point }
import ./targets

pub data Scene { puzzle: Puzzle, turn: Int, sky: Sky, selected: Place?, nudge: Nudge? }

pub fn paint(pen: Pen, scene: Scene, seconds: F64) {
  sky = scene.sky
  _ = brush.prepare(pen, chart.size)
  lanes.paint_dust_tracks(pen)
  lanes.paint_giant_track(pen, sky.giant)
  bodies.paint_sun(pen, seconds)
  lanes.paint_earth_track(pen)
  targets.paint_nights(pen, scene.puzzle)
  targets.paint_rings(pen, scene.puzzle, scene.turn, sky)
  guides.paint_courses(pen, sky, scene.selected, scene.nudge)
  bodies.paint_giant(pen, chart.giant_point(sky.giant))
  bodies.paint_earth(pen, chart.earth_point(sky.month))
  for clump in sky.dust {
    bodies.paint_clump(pen, planned_point(scene, clump.place), clump.grains, seconds)
  }

  if scene.selected is some(place) { guides.paint_selection(pen, sky, place, scene.nudge) }
}

// A clump that's about to be nudged takes the place of its arrow.
fn planned_point(scene: Scene, place: Place) -> Point {
  if scene.nudge is some(nudge) and nudge.from == place {
    return handles.arrow_point(scene.sky, nudge) else panic("only legal nudges are planned")
  }

  chart.place_point(place)
}
