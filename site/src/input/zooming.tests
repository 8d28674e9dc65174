// Pinches and swipes, which aren't choices.
import test_tabs { BrowserTab, css, wait }
import ../helpers/pixels { stop_point }
import ../helpers/pointers { Pointer, empty_corner, finger, second_finger }
import ../helpers/steps { all_that_stands, open_sized, picked, plan_each, score, storm }
import ../picture/chart
import ../picture/handles
import ../picture/point { Point }
import ../rules/helpers { storm_plan }
import ../rules/solver { possible_nudges }

with test_tabs

fn open_storm_on_phone() -> BrowserTab {
  tab = open_sized(375, 667, true, 12)
  plan_each(tab, storm)
  tab
}

fn spread_and_lift(tab: BrowserTab, first: Point, second: Point) {
  second_finger.move_to(tab, second.orbit(100.0, first.angle_to(second)))
  finger.move_to(tab, first.orbit(30.0, second.angle_to(first)))
  for pointer in [finger, second_finger] { pointer.lift(tab) }
  wait(1s)
}

fn pinch(tab: BrowserTab, first: Point, second: Point) {
  finger.put_down(tab, first)
  second_finger.put_down(tab, second)
  spread_and_lift(tab, first, second)
}

fn swipe(tab: BrowserTab, path: [Point]) {
  finger.drag(tab, path)
  wait(1s)
}

test "a pinch or a swipe leaves the plan alone, and a tap on empty chart still clears a nudge" {
  set_time_limit(120s)
  tab = open_storm_on_phone()
  tab.click("Look at April")
  aside = Point { x: 60.0, y: 0.0 }
  pinch(tab, chart.center - aside, chart.center + aside)
  swipe(tab, [empty_corner, Point { ..empty_corner, y: 600.0 }])
  expect picked(tab) == "12 Inward"
  tab.click("Look at November")
  pinch(tab, stop_point(:steady, 13), chart.center)
  pinch(tab, stop_point(:brisk, 9), chart.center)
  expect picked(tab) == "8 Inward" and score(tab) == "0 nudges + 5 planned · par 5"
  tab.reload()
  expect score(tab) == "0 nudges + 5 planned · par 5"
  tab.click("Look at April")
  finger.tap(tab, empty_corner)
  wait(1s)
  expect score(tab) == "0 nudges + 4 planned · par 5"
}

// The buttons that lead from the storm plan to each thing that a month can hold.
table Holding | turn: Size | buttons: List<Text> {
  aimed       | 9          | ["Look at November"]
  hinted      | 2          | ["Look at April", "Hint"]
  picked      | 1          | ["Look at March", "Clump of 4 at Swift stop 2"]
  idle        | 5          | ["Look at June", "Clump of 16 at Swift stop 1", "Look at July"]
}

// Each place that a clump could be aimed at, each clump, and empty chart.
fn Holding.spots(self) -> List<Point> {
  var plan = storm_plan()
  if self == :idle { plan.set(4, none) }
  sky = plan.played_to(@turn).sky()
  arrows = possible_nudges(sky).filter_map(nudge => handles.arrow_point(sky, nudge))
  arrows + sky.dust.map(clump => chart.place_point(clump.place)) + [empty_corner]
}

// Puts a finger on the sentence, which is just below the chart.
fn put_down_off_chart(tab: BrowserTab, pointer: Pointer) {
  pointer.put_down_on(tab, css(".controls [role=status]"), Point { x: 170.0, y: 10.0 })
}

const below_chart = Point { x: 500.0, y: 1080.0 }

test "no pinch changes what's shown or saved, wherever it starts and whatever the month holds" {
  set_time_limit(240s)
  (tab, holding) = (open_storm_on_phone(), each(Holding.all))
  for button in holding.buttons { tab.click(button) }
  tab.set_frame_rate(1)
  before = all_that_stands(tab)
  for start in holding.spots() {
    pinch(tab, start, chart.center)
    expect all_that_stands(tab) == before

    // The first finger has already dragged by the time that the second lands.
    dragged = start.orbit(70.0, chart.center.angle_to(start))
    finger.put_down(tab, start)
    finger.move_to(tab, dragged)
    put_down_off_chart(tab, second_finger)
    spread_and_lift(tab, dragged, below_chart)
    expect all_that_stands(tab) == before

    put_down_off_chart(tab, finger)
    second_finger.put_down(tab, start)
    spread_and_lift(tab, below_chart, start)
    expect all_that_stands(tab) == before

    // The fingers lift without spreading.
    finger.put_down(tab, start)
    second_finger.put_down(tab, chart.center)
    for pointer in [second_finger, finger] { pointer.lift(tab) }
    wait(1s)
    expect all_that_stands(tab) == before
  }
}

test "nor does a swipe from empty chart, wherever it ends" {
  set_time_limit(120s)
  (tab, holding) = (open_storm_on_phone(), each(Holding.all))
  for button in holding.buttons { tab.click(button) }
  before = all_that_stands(tab)
  for end in holding.spots() {
    swipe(tab, [empty_corner, chart.center, end])
    expect all_that_stands(tab) == before
  }
}
