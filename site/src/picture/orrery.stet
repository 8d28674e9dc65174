// Paints the whole chart.
import ../rules/puzzle { Puzzle }
import ../rules/sky { Nudge, Sky }
import ../rules/tracks { Place }
import ./bodies { dust_color, giant_color }
import ./brush { Pen }
import ./chart
import ./guides
import ./lanes
import ./marks { Marks }
import ./motion { Motion }
import ./signs { Signs, Tag }
import ./targets

// While there's a `motion`, the chart is still on its way from the turn before.
pub data Scene {
  puzzle: Puzzle,
  turn: Int,
  sky: Sky,
  selected: Place?,
  nudge: Nudge?,
  motion: Motion?,
}

pub fn paint(pen: Pen, scene: Scene, seconds: F64) {
  marks = Marks(scene.sky, scene.selected, scene.nudge)
  shown = Signs(scene, marks)
  _ = brush.prepare(pen, chart.size)
  lanes.paint_dust_tracks(pen)
  lanes.paint_giant_track(pen, scene.motion?.sky.giant else scene.sky.giant)
  for name in shown.names { lanes.paint_name(pen, name) }
  bodies.paint_sun(pen, seconds)
  lanes.paint_earth_track(pen)
  targets.paint_nights(pen, scene.puzzle, shown)
  match scene.motion {
    some(motion) => paint_in_motion(pen, motion, shown.tags, seconds)
    none => paint_at_rest(pen, scene, marks, shown.tags, seconds)
  }

  // These go last, so that nothing covers them.
  targets.paint_rings(pen, shown.rings)
}

fn paint_in_motion(pen: Pen, motion: Motion, tags: [Tag], seconds: F64) {
  for tag in tags { targets.paint_tag(pen, tag) }
  paint_planets(pen, motion.sky, motion.months())
  for clump in motion.clumps() {
    bodies.paint_wake(pen, clump.wake, if clump.is_flung { giant_color } else { dust_color })
    bodies.paint_clump(pen, clump.at, clump.grains, seconds)
  }
}

fn paint_at_rest(pen: Pen, scene: Scene, marks: Marks, tags: [Tag], seconds: F64) {
  sky = scene.sky
  guides.paint_courses(pen, marks)
  paint_planets(pen, sky, 0.0)
  if sky.shower() > 0 {
    bodies.paint_sparks(pen, chart.earth_point(sky.month), seconds)
  }

  for clump in marks.clumps { bodies.paint_clump(pen, clump.at, clump.grains, seconds) }
  for tag in tags { targets.paint_tag(pen, tag) }
  if scene.selected is some(place) { guides.paint_selection(pen, place, scene.nudge is not none) }
  for arrow in marks.arrows { guides.paint_arrow(pen, arrow) }
}

fn paint_planets(pen: Pen, sky: Sky, months: F64) {
  bodies.paint_giant(pen, chart.giant_point(sky.giant, months: months))
  bodies.paint_earth(pen, chart.earth_point(sky.month, months: months))
}
