// Pinches and swipes, which aren't choices.
import test_tabs { BrowserTab, css, wait }
import ./looking { on_screen, stop_point }
import ./picture/chart
import ./picture/point { Point }
import ./playing { open_sized, picked, plan_storm, score }

with test_tabs

const empty_corner = Point { x: 40.0, y: 940.0 }

fn open_storm_on_phone() -> BrowserTab {
  tab = open_sized(375, 667, true, 12)
  plan_storm(tab)
  tab
}

// These take a point in the chart's own units.
fn put_down(tab: BrowserTab, finger: Int, point: Point) {
  pixel = on_screen(tab, point)
  tab.finger_down(css("#chart"), pixel.x, pixel.y, finger: finger)
}

fn slide(tab: BrowserTab, finger: Int, point: Point) {
  pixel = on_screen(tab, point)
  tab.finger_move(css("#chart"), pixel.x, pixel.y, finger: finger)
}

fn spread_and_lift(tab: BrowserTab, first: Point, second: Point) {
  slide(tab, 2, first.toward(second, 1.8))
  slide(tab, 1, second.toward(first, 1.8))
  for finger in [1, 2] { tab.finger_up(finger: finger) }
  wait(1s)
}

fn pinch(tab: BrowserTab, first: Point, second: Point) {
  put_down(tab, 1, first)
  put_down(tab, 2, second)
  spread_and_lift(tab, first, second)
}

fn swipe(tab: BrowserTab, path: [Point]) {
  put_down(tab, 1, path[0])
  for point in path[1..] { slide(tab, 1, point) }
  tab.finger_up()
  wait(1s)
}

test "a pinch or a swipe leaves the plan alone, and a tap on empty chart still clears a nudge" {
  set_time_limit(120s)
  tab = open_storm_on_phone()
  tab.click("Look at April")
  aside = Point { x: 60.0, y: 0.0 }
  pinch(tab, chart.center - aside, chart.center + aside)
  swipe(tab, [empty_corner, Point { ..empty_corner, y: 600.0 }])
  expect picked(tab) == "12 Inward"
  tab.click("Look at November")
  pinch(tab, stop_point(:steady, 13), chart.center)
  pinch(tab, stop_point(:brisk, 9), chart.center)
  expect picked(tab) == "8 Inward" and score(tab) == "0 nudges + 5 planned · par 5"
  tab.reload()
  expect score(tab) == "0 nudges + 5 planned · par 5"
  tab.click("Look at April")
  swipe(tab, [empty_corner])
  expect score(tab) == "0 nudges + 4 planned · par 5"
}
