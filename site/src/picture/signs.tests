import ../helpers/picks { Pick, Spot, crowd_at, picks_in }
import ../rules/earth { crossing }
import ../rules/giant { Giant }
import ../rules/helpers { best_line }
import ../rules/levels
import ../rules/puzzle { Night }

fn scene_of(puzzle: Puzzle, turn: Int, pick: Pick) -> Scene {
  Scene { puzzle, turn, sky: pick.sky, selected: pick.selected, nudge: pick.nudge, motion: none }
}

// Points all over some text, in the widest font that it's likely to have. `up` is measured as for
// `Point.orbit`.
fn text_at(middle: Point, width: F64, height: F64, up: F64 = 0.0) -> List<Point> {
  List.filled_by(33, cell => {
    along = middle.orbit(width * F64(cell % 11 - 5) / 10.0, up + pi / 2.0)
    along.orbit(height * F64(cell / 11 - 1) / 2.0, up)
  })
}

fn Tag.text(self) -> List<Point> { text_at(@at, 38.0, 13.0) }

fn Name.text(self) -> List<Point> { text_at(@at(), 88.0, 11.0, up: @angle) }

fn is_covered(text: [Point], disc: Point, radius: F64) -> Bool {
  text.any(point => point.distance_to(disc) < radius)
}

// This goes by the circle's line, so text can be inside it.
fn is_crossed(text: [Point], circle: Point, radius: F64) -> Bool {
  is_covered(text, circle, radius + 1.5) and text.any(it => it.distance_to(circle) > radius - 1.5)
}

fn expect_readable_months(scene: Scene, shown: Signs, laid_out: Marks) {
  numerals = laid_out.clumps + laid_out.landings
  for index, night in scene.puzzle.nights {
    if night.turn <= scene.turn { continue }
    month = scene.puzzle.month_on(night.turn)
    [tag] = shown.tags.filter(it => Int(it.friend) == index) else panic("a night has one tag")
    expect tag.month == month and tag.at.distance_to(chart.earth_point(month)) < 100.0
    expect Month.all.min_by(other => chart.earth_point(other).distance_to(tag.at)) == month

    text = tag.text()
    expect not numerals.any(it => is_covered(text, it.at, clump_radius(it.grains)))
    expect not laid_out.arrows.any(it => is_covered(text, it.at, 19.0))
    expect not is_covered(text, chart.earth_point(scene.sky.month), 26.0)
    expect not is_covered(text, chart.giant_point(scene.sky.giant), 36.0)
    expect not shown.tags.any(other => other != tag and is_covered(text, other.at, 24.0))
    expect not shown.rings.any(it => is_crossed(text, it.at, ring_radius))
    expect if scene.selected is some(place) { not is_crossed(text, chart.place_point(place), 26.0) }

    // Nor does it hide anything itself.
    expect numerals.all(it => it.at.distance_to(tag.at) > 24.0 + 12.0)
    expect not shown.names.any(name => is_covered(name.text(), tag.at, 24.0))
  }
}

fn expect_clear_names(shown: Signs) {
  for name in shown.names {
    expect not shown.rings.any(it => is_covered(name.text(), it.at, ring_radius + 1.5))
  }
}

fn expect_all_to_be_seen(scene: Scene) {
  laid_out = Marks(scene.sky, scene.selected, scene.nudge)
  shown = Signs(scene, laid_out)
  expect_readable_months(scene, shown, laid_out)
  expect shown.names.map(name => name.track) == Track.all
  expect_clear_names(shown)

  // A ring can only be seen whole if it's over everything, so it has to miss the numbers.
  for index, target in shown.rings {
    expect not shown.rings[..index].any(other => other.at == target.at)
    for number in laid_out.clumps + laid_out.landings {
      expect (number.at.distance_to(target.at) - ring_radius).abs() > 1.5 + 12.0
    }
  }
}

test "the promised months, the rings and the names can all be seen, along each best line" {
  set_time_limit(120s)
  for game in best_line(levels.numbered(each(1..=40))) {
    for pick in picks_in(game.sky()) {
      expect_all_to_be_seen(scene_of(game.puzzle, game.turn(), pick))
    }
  }
}

test "they can all be seen, however the dust is crowded round a promised crossing" (
  month: Month,
  planet: Giant,
  choices: [u8; 3],
  spots: [Spot; 6],
) {
  set_time_limit(120s)
  var open = List.filled_by(11, it => it + 1).filter(it => crossing(month.plus(it)) is not none)
  var turns = List<Int>()
  for choice in choices { turns.push(open.remove(Int(choice) % open.size)) }
  around = crossing(month.plus(turns[0]))?.place else panic("each of those months has a crossing")
  start = Sky(month, planet, crowd_at(around, spots))
  puzzle = Puzzle { start, nights: turns.sorted().map(turn => Night { turn, grains: 1 }) }
  for pick in picks_in(start) { expect_all_to_be_seen(scene_of(puzzle, 0, pick)) }
}

test "while a month plays out, no ring runs through a name, and no dust rests on a promised month" {
  set_time_limit(120s)
  for game in best_line(levels.numbered(each(1..=40))) {
    for nudge in picks_in(game.sky())
        .filter(it => it.selected == it.nudge?.from)
        .map(it => it.nudge) {
      after = Pick { sky: game.sky().after(nudge), selected: none, nudge: none }
      month = Motion(game.sky(), nudge)
      for step in 0..=8 {
        motion = Motion { ..month, seconds: month.duration() * F64(step) / 8.0 }
        shown =
          Signs(Scene { ..scene_of(game.puzzle, game.turn() + 1, after), motion }, after.marks())
        expect_clear_names(shown)
        if step is not 0 | 8 { continue }
        for index, night in game.puzzle.nights {
          if night.turn <= game.turn() { continue }
          [tag] = shown.tags.filter(it => Int(it.friend) == index) else panic("a night has one tag")
          expect not motion.clumps()
            .any(it => is_covered(tag.text(), it.at, clump_radius(it.grains)))
        }
      }
    }
  }
}
