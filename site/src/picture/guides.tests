// These read the marks back from the page's own canvas.
import test_tabs { BrowserTab, wait }
import ../helpers/pixels { color_at, colors_at, open_sharp_game, stop_point }
import ../helpers/steps { choose_sky }
import ../rules/levels
import ../rules/sky { Nudge }

with test_tabs

// On the first sky, this splits the clump into 3 on Swift stop 9, and 2 on Brisk stop 13.
fn aim_at_the_giant(tab: BrowserTab) {
  tab.click("Clump of 5 at Brisk stop 11")
  tab.click("Outward")
  wait(400ms)
}

// Which points of a grid over a digit differ from the disc that it's written on.
fn shape_at(tab: BrowserTab, middle: Point, size: F64) -> List<Bool> {
  paper = color_at(tab, middle + Point { x: -13.0, y: 0.0 })
  grid = List.filled_by(63, cell => Point { x: F64(cell % 7 - 3), y: F64(cell / 7 - 4) })
  colors_at(tab, grid.map(cell => middle + cell * (size * 0.08)))
    .map(color => (color.red - paper.red).abs() > 110)
}

data Digit { value: Int, shape: List<Bool> }

// Fonts differ between machines, so a digit is known by the one that it most resembles.
fn read_digit(tab: BrowserTab, known: [Digit], middle: Point, size: F64) -> Int? {
  shape = shape_at(tab, middle, size)
  closest = try known.min_by(digit => differences(digit.shape, shape))
  if differences(closest.shape, shape) <= 14 { closest.value } else { none }
}

fn differences(a: [Bool], b: [Bool]) -> Int {
  List.filled_by(a.size, cell => cell).count(cell => a[cell] != b[cell])
}

test "each clump and each landing has its grains written on it" {
  set_time_limit(120s)
  tab = open_sharp_game()
  choose_sky(tab, 2)
  wait(400ms)
  known = [(2, stop_point(:swift, 8)), (5, stop_point(:swift, 9)), (3, stop_point(:slow, 16))].map(
    ((value, middle)) => Digit { value, shape: shape_at(tab, middle, 25.0) }
  )

  choose_sky(tab, 1)
  wait(400ms)
  expect read_digit(tab, known, stop_point(:steady, 1), 25.0) == 3
  expect read_digit(tab, known, stop_point(:swift, 9), 19.0) is none
  aim_at_the_giant(tab)
  expect read_digit(tab, known, stop_point(:steady, 16), 25.0) == 5
  expect read_digit(tab, known, stop_point(:swift, 9), 19.0) == 3
  expect read_digit(tab, known, stop_point(:brisk, 13), 19.0) == 2
}

// Whether both of an arrowhead's barbs are brighter than the chart on either side of its tip.
fn has_arrowhead(tab: BrowserTab, tail: Point, tip: Point) -> Bool {
  back = tip.angle_to(tail)
  [-1.0, 1.0].all(side => {
    (barb, beside) = (tip.orbit(8.0, back + 0.65 * side), tip.orbit(8.0, back + 1.6 * side))
    color_at(tab, barb).green > color_at(tab, beside).green + 40
  })
}

test "a picked clump's arrows point away from it, and the planned one goes" {
  set_time_limit(120s)
  tab = open_sharp_game()
  tab.click("Clump of 5 at Brisk stop 11")
  wait(400ms)
  for button in [stop_point(:swift, 8), stop_point(:steady, 16)] {
    away = stop_point(:brisk, 11).angle_to(button)
    (near, far) = (button.orbit(-9.0, away), button.orbit(9.0, away))
    expect has_arrowhead(tab, near, far) and not has_arrowhead(tab, far, near)
  }

  tab.click("Outward")
  wait(400ms)
  expect color_at(tab, stop_point(:swift, 8)) == white
  expect color_at(tab, stop_point(:steady, 16)) != white
}

// A dashed line shows as several changes of brightness along its length.
fn has_dashes(tab: BrowserTab, points: [Point]) -> Bool {
  reds = colors_at(tab, points).map(color => color.red)
  List.filled_by(reds.size - 1, index => (reds[index + 1] - reds[index]).abs()).count(it => it > 40)
    >= 4
}

test "each course ends in an arrowhead, and a dashed line leads on to each landing" {
  set_time_limit(120s)
  tab = open_sharp_game()
  wait(400ms)
  flights = [stop_point(:swift, 9), stop_point(:brisk, 13)].map(landing => {
    List.filled_by(20, step => stop_point(:steady, 18).toward(landing, 0.2 + 0.02 * F64(step)))
  })

  expect not flights.any(flight => has_dashes(tab, flight))
  aim_at_the_giant(tab)
  expect flights.all(flight => has_dashes(tab, flight))

  from = Place { track: :brisk, stop: 11 }
  laid_out = Marks(levels.numbered(1).puzzle.start, from, Nudge { from, direction: :outward })
  expect laid_out.courses.all(course => has_dashes(tab, course.path))
  for path in laid_out.courses.map(course => course.path) + [laid_out.earth_course] {
    expect path is [.., tail, tip] and has_arrowhead(tab, tail, tip)
  }
}
