// Paints the whole chart.
import ../rules/puzzle { Puzzle }
import ../rules/sky { Nudge, Sky }
import ../rules/tracks { Place }
import ./bodies { dust_color, giant_color }
import ./brush { Pen }
import ./chart
import ./guides
import ./lanes
import ./marks { Marks }
import ./motion { Motion }
import ./signs { Signs }
import ./targets

// While there's a `motion`, the chart is still on its way from the turn before.
pub data Scene {
  puzzle: Puzzle,
  turn: Int,
  sky: Sky,
  selected: Place?,
  nudge: Nudge?,
  motion: Motion?,
}

pub fn paint(pen: Pen, scene: Scene, seconds: F64) {
  shown = Signs(scene)
  _ = brush.prepare(pen, chart.size)
  lanes.paint_dust_tracks(pen)
  for name in shown.names { lanes.paint_name(pen, name) }
  lanes.paint_giant_track(pen, scene.motion?.sky.giant else scene.sky.giant)
  bodies.paint_sun(pen, seconds)
  lanes.paint_earth_track(pen)
  for tag in shown.tags { targets.paint_night(pen, tag) }
  for target in shown.rings { targets.paint_ring(pen, target) }
  match scene.motion {
    some(motion) => paint_in_motion(pen, motion, seconds)
    none => paint_at_rest(pen, scene, seconds)
  }
}

fn paint_in_motion(pen: Pen, motion: Motion, seconds: F64) {
  paint_planets(pen, motion.sky, motion.months())
  for clump in motion.clumps() {
    bodies.paint_wake(pen, clump.wake, if clump.is_flung { giant_color } else { dust_color })
    bodies.paint_clump(pen, clump.at, clump.grains, seconds)
  }
}

fn paint_at_rest(pen: Pen, scene: Scene, seconds: F64) {
  sky = scene.sky
  marks = Marks(sky, scene.selected, scene.nudge)
  guides.paint_courses(pen, marks)
  paint_planets(pen, sky, 0.0)
  if sky.shower() > 0 {
    bodies.paint_sparks(pen, chart.earth_point(sky.month), seconds)
  }

  for clump in marks.clumps { bodies.paint_clump(pen, clump.at, clump.grains, seconds) }
  if scene.selected is some(place) { guides.paint_selection(pen, place, scene.nudge is not none) }
  for arrow in marks.arrows { guides.paint_arrow(pen, arrow) }
}

fn paint_planets(pen: Pen, sky: Sky, months: F64) {
  bodies.paint_giant(pen, chart.giant_point(sky.giant, months: months))
  bodies.paint_earth(pen, chart.earth_point(sky.month, months: months))
}
