// Pinches and swipes, which aren't choices.
import test_tabs { BrowserTab, css, wait }
import ./helpers/pixels { on_screen, stop_point }
import ./helpers/steps { all_that_stands, open_sized, picked, plan_each, score, storm }
import ./picture/chart
import ./picture/handles
import ./picture/point { Point }
import ./rules/helpers { storm_plan }
import ./rules/solver { possible_nudges }

with test_tabs

const empty_corner = Point { x: 100.0, y: 900.0 }

fn open_storm_on_phone() -> BrowserTab {
  tab = open_sized(375, 667, true, 12)
  plan_each(tab, storm)
  tab
}

// These take a point in the chart's own units.
fn put_down(tab: BrowserTab, finger: Int, point: Point) {
  pixel = on_screen(tab, point)
  tab.finger_down(css("#chart"), pixel.x, pixel.y, finger: finger)
}

fn slide(tab: BrowserTab, finger: Int, point: Point) {
  pixel = on_screen(tab, point)
  tab.finger_move(css("#chart"), pixel.x, pixel.y, finger: finger)
}

fn spread_and_lift(tab: BrowserTab, first: Point, second: Point) {
  slide(tab, 2, second.orbit(100.0, first.angle_to(second)))
  slide(tab, 1, first.orbit(30.0, second.angle_to(first)))
  for finger in [1, 2] { tab.finger_up(finger: finger) }
  wait(1s)
}

fn pinch(tab: BrowserTab, first: Point, second: Point) {
  put_down(tab, 1, first)
  put_down(tab, 2, second)
  spread_and_lift(tab, first, second)
}

fn swipe(tab: BrowserTab, path: [Point]) {
  put_down(tab, 1, path[0])
  for point in path[1..] { slide(tab, 1, point) }
  tab.finger_up()
  wait(1s)
}

test "a pinch or a swipe leaves the plan alone, and a tap on empty chart still clears a nudge" {
  set_time_limit(120s)
  tab = open_storm_on_phone()
  tab.click("Look at April")
  aside = Point { x: 60.0, y: 0.0 }
  pinch(tab, chart.center - aside, chart.center + aside)
  swipe(tab, [empty_corner, Point { ..empty_corner, y: 600.0 }])
  expect picked(tab) == "12 Inward"
  tab.click("Look at November")
  pinch(tab, stop_point(:steady, 13), chart.center)
  pinch(tab, stop_point(:brisk, 9), chart.center)
  expect picked(tab) == "8 Inward" and score(tab) == "0 nudges + 5 planned · par 5"
  tab.reload()
  expect score(tab) == "0 nudges + 5 planned · par 5"
  tab.click("Look at April")
  swipe(tab, [empty_corner])
  expect score(tab) == "0 nudges + 4 planned · par 5"
}

// The buttons that lead from the storm plan to each thing that a month can hold.
table Holding | turn: Size | buttons: List<Text> {
  aimed       | 9          | ["Look at November"]
  hinted      | 2          | ["Look at April", "Hint"]
  picked      | 1          | ["Look at March", "Clump of 4 at Swift stop 2"]
  idle        | 5          | ["Look at June", "Clump of 16 at Swift stop 1", "Look at July"]
}

// Each place that a clump could be aimed at, each clump, and empty chart.
fn Holding.spots(self) -> List<Point> {
  var plan = storm_plan()
  if self == :idle { plan.set(4, none) }
  sky = plan.played_to(@turn).sky()
  arrows = possible_nudges(sky).filter_map(nudge => handles.arrow_point(sky, nudge))
  arrows + sky.dust.map(clump => chart.place_point(clump.place)) + [empty_corner]
}

// Puts a finger on the sentence, which is just below the chart.
fn put_down_off_chart(tab: BrowserTab, finger: Int) {
  tab.finger_down(css(".controls [role=status]"), 170.0, 10.0, finger: finger)
}

const below_chart = Point { x: 500.0, y: 1080.0 }

test "no pinch changes what's shown or saved, wherever it starts and whatever the month holds" {
  set_time_limit(240s)
  (tab, holding) = (open_storm_on_phone(), each(Holding.all))
  for button in holding.buttons { tab.click(button) }
  tab.set_frame_rate(1)
  before = all_that_stands(tab)
  for start in holding.spots() {
    pinch(tab, start, chart.center)
    expect all_that_stands(tab) == before

    // The first finger has already dragged by the time that the second lands.
    dragged = start.orbit(70.0, chart.center.angle_to(start))
    put_down(tab, 1, start)
    slide(tab, 1, dragged)
    put_down_off_chart(tab, 2)
    spread_and_lift(tab, dragged, below_chart)
    expect all_that_stands(tab) == before

    put_down_off_chart(tab, 1)
    put_down(tab, 2, start)
    spread_and_lift(tab, below_chart, start)
    expect all_that_stands(tab) == before

    // The fingers lift without spreading.
    put_down(tab, 1, start)
    put_down(tab, 2, chart.center)
    for finger in [2, 1] { tab.finger_up(finger: finger) }
    wait(1s)
    expect all_that_stands(tab) == before
  }
}

test "nor does a swipe from empty chart, wherever it ends" {
  set_time_limit(120s)
  (tab, holding) = (open_storm_on_phone(), each(Holding.all))
  for button in holding.buttons { tab.click(button) }
  before = all_that_stands(tab)
  for end in holding.spots() {
    swipe(tab, [empty_corner, chart.center, end])
    expect all_that_stands(tab) == before
  }
}
