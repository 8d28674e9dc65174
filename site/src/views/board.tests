import test_tabs { BrowserTab, css, open_blank_tab, wait }
import ../friends { Friend }
import ../helpers/pixels { color_at, on_screen, scale, stop_point }
import ../helpers/pointers { empty_corner, finger, mouse, second_finger }
import ../helpers/steps {
  choose_sky, open_game, open_sized, open_sky, picked, plan_each, plan_first_nudge, plan_in,
  planned, play_and_watch, press_main_button, score, showers, status, storm,
}
import ../picture/bodies
import ../rules/giant { Giant }
import ../rules/helpers { at, clump_at }
import ../rules/sky { Nudge, Sky }
import ../rules/tracks { Place, Track }

with test_tabs

// Reads the canvas beside where each stop's number would be.
fn stops_with_dust(tab: BrowserTab) -> List<Text> {
  wait(400ms)
  var found = List<Text>()
  for track in Track.all {
    for stop in 0..track.length {
      if color_at(tab, stop_point(track, stop) + Point { x: -13.0, y: 0.0 }) == bodies.dust_color {
        found.push("{track.name} {stop}")
      }
    }
  }

  found
}

test "the chart has dust on just the stops that hold it, or that it's planned for" {
  set_time_limit(120s)
  tab = open_game()
  expect stops_with_dust(tab) == ["swift 1", "brisk 11", "steady 1"]
  plan_first_nudge(tab)
  expect stops_with_dust(tab) == ["swift 1", "brisk 11", "slow 1"]
  tab.click("Outward")
  play_and_watch(tab)
  expect stops_with_dust(tab) == ["swift 4", "brisk 13", "steady 3"]
}

test "pressing a clump and then its arrow plans a nudge, and pressing empty space drops it" {
  tab = open_game()
  mouse.tap(tab, stop_point(:steady, 1))
  mouse.tap(tab, stop_point(:slow, 1))
  expect showers(tab) == "– 3 – 5 8"
  mouse.tap(tab, chart.center)
  expect tab.is_visible("Wait until May") and tab.is_disabled("Outward")
}

test "a dragged clump follows the pointer until it's let go" {
  tab = open_game()
  mouse.put_down(tab, stop_point(:steady, 1))
  mouse.move_to(tab, stop_point(:brisk, 1))
  expect status(tab).contains("move to the Brisk track")
  mouse.move_to(tab, stop_point(:steady, 1))
  expect status(tab).contains("stay on the Steady track")
  mouse.move_to(tab, stop_point(:slow, 1))
  mouse.lift(tab)
  mouse.move_to(tab, chart.center)
  expect status(tab).contains("move to the Slow track")
}

test "a clump can't be dragged into the sun" {
  tab = open_game()
  mouse.drag(tab, [stop_point(:swift, 1), chart.center])
  expect status(tab).contains("stay on the Swift track")
}

test "a second finger doesn't disturb a drag, and an interrupted drag plans nothing" {
  tab = open_blank_tab()
  tab.add_touch_screen()
  tab.visit("/")
  finger.put_down(tab, stop_point(:steady, 1))
  finger.move_to(tab, stop_point(:slow, 1))
  second_finger.put_down(tab, empty_corner)
  expect tab.is_visible("Nudge, and go on to May")
  tab.cancel_touch()
  expect tab.is_visible("Wait until May")
}

test "an interrupted drag puts back the hint that it turned round, and saves that" {
  tab = open_sized(375, 667, true, 1)
  tab.click("Hint")
  wait(1s)
  finger.put_down(tab, stop_point(:slow, 1))
  finger.move_to(tab, stop_point(:brisk, 1))
  expect picked(tab) == "3 Inward"
  tab.cancel_touch()
  expect picked(tab) == "3 Outward"
  expect status(tab) == "Nudge the clump of 3 outward, as shown. It takes 1 nudge from here."
  tab.reload()
  expect picked(tab) == "3 Outward"
}

test "a press on empty chart is a tap only if it moves no more than 10 pixels" {
  tab = open_sized(1280, 800, false, 12)
  plan_each(tab, storm[..1])
  pixel = Point { x: 1.0 / scale(tab), y: 0.0 }
  wait(1s)
  mouse.drag(tab, [empty_corner, empty_corner + pixel * 14.0])
  expect picked(tab) == "12 Inward"
  wait(1s)
  mouse.drag(tab, [empty_corner, empty_corner + pixel * 8.0])
  expect picked(tab) == "" and score(tab) == "0 nudges · par 5"
}

// A ring is dashed, so this looks along a short stretch of it.
fn has_ring(tab: BrowserTab, at: Point, friend: Friend) -> Bool {
  List.filled_by(8, step => at.orbit(28.0, F64(step) * 0.07)).any(point => {
    found = color_at(tab, point)
    (found.red - friend.color.red).abs() < 30 and (found.green - friend.color.green).abs() < 30
  })
}

test "each night's crossing and its ring are in its friend's color" {
  tab = open_game()
  wait(400ms)
  below_label = Point { x: 0.0, y: 16.0 }
  expect color_at(tab, stop_point(:slow, 2) + below_label) == Friend.mira.color
  expect color_at(tab, stop_point(:brisk, 3) + below_label) == Friend.theo.color
  expect has_ring(tab, stop_point(:slow, 1), :mira)
  expect has_ring(tab, stop_point(:brisk, 11), :theo)
  expect has_ring(tab, stop_point(:swift, 1), :juno)
  expect not has_ring(tab, stop_point(:slow, 0), :mira)
}

test "undoing a month while it plays out puts the dust straight back" {
  tab = open_game()
  tab.click("Wait until May")
  wait(200ms)
  tab.click("Undo")
  expect stops_with_dust(tab) == ["swift 1", "brisk 11", "steady 1"]
}

test "with reduced motion, the dust arrives at once" {
  tab = open_game()
  tab.set_reduced_motion(true)
  tab.click("Wait until May")
  expect stops_with_dust(tab) == ["swift 4", "brisk 13", "steady 3"]
}

test "a planned clump can be dragged back" {
  tab = open_game()
  plan_first_nudge(tab)
  mouse.put_down(tab, stop_point(:slow, 1))
  mouse.move_to(tab, stop_point(:slow, 1) + Point { x: 3.0, y: 3.0 })
  expect tab.is_visible("Nudge, and go on to May")
  mouse.move_to(tab, stop_point(:steady, 1))
  mouse.lift(tab)
  expect tab.is_visible("Wait until May")
}

test "a clump that's dragged back from the Swift track isn't aimed the other way" {
  tab = open_game()
  tab.click("Clump of 5 at Brisk stop 11")
  tab.click("Inward")
  mouse.drag(tab, [stop_point(:swift, 8), stop_point(:brisk, 11)])
  expect status(tab) == "The clump of 5 will stay on the Brisk track, and go 2 stops."
}

test "a hint that's asked for in the middle of a drag isn't turned round by it" {
  tab = open_game()
  mouse.put_down(tab, stop_point(:swift, 1))
  tab.press("h")
  mouse.move_to(tab, chart.center)
  mouse.lift(tab)
  expect status(tab).starts_with("Nudge the clump of 3 outward")
}

test "once its clump is no longer the picked one, nothing that a drag does changes the page" {
  set_time_limit(120s)
  keys = each("left o", "right o", "h", "n right o")
  tab = open_game()
  choose_sky(tab, 2)
  finger.put_down(tab, stop_point(:swift, 9))
  expect status(tab).starts_with("The clump of 5")
  for key in keys.words() { tab.press(key) }
  before = tab.screen()
  finger.move_to(tab, chart.center)
  expect tab.screen() == before
  tab.cancel_touch()
  expect tab.screen() == before
}

test "a drag that the night sky interrupts is over" {
  tab = open_game()
  plan_first_nudge(tab)
  press_main_button(tab)
  mouse.put_down(tab, stop_point(:swift, 4))
  wait(2s)
  mouse.lift(tab)
  tab.press("escape")
  tab.click("Clump of 8 at Swift stop 4")
  mouse.move_to(tab, stop_point(:slow, 10))
  expect tab.is_visible("Wait until June")
}

fn is_shaded(tab: BrowserTab, stop: Int) -> Bool {
  angle = chart.angle_of(Place { track: :slow, stop }) + 0.09
  found = color_at(tab, chart.center.orbit(chart.radius(:slow), angle))
  found.red > found.blue
}

test "Earth, the giant and its orange stops move on with the month" {
  tab = open_game()
  choose_sky(tab, 2)
  play_and_watch(tab)
  expect List.filled_by(24, stop => stop).filter(stop => is_shaded(tab, stop)) == [7, 8, 9, 10]

  // The giant is at stop 18 of 30, and Earth is at September's, just left of the bottom of its
  // track.
  expect color_at(tab, Point { x: 239.0, y: 859.0 }).red > 140
  ocean = color_at(tab, Point { x: 436.0, y: 617.0 })
  expect ocean.blue > 190 and ocean.red < 60
}

test "the second sky's green ring comes alongside the clump of 5, as its advice says" {
  tab = open_game()
  choose_sky(tab, 2)
  play_and_watch(tab, months: 2)
  expect has_ring(tab, stop_point(:brisk, 7), :theo)
  mouse.tap(tab, stop_point(:swift, 5))
  mouse.tap(tab, stop_point(:brisk, 7))
  expect showers(tab) == "– – – 2 5 – 3"
}

test "of two clumps side by side, either can be picked, or one nudged into the other" {
  tab = open_game()
  choose_sky(tab, 12)
  play_and_watch(tab, months: 2)
  (inner, outer) = (stop_point(:swift, 5), stop_point(:brisk, 7))
  mouse.tap(tab, inner)
  mouse.tap(tab, outer)
  expect status(tab).starts_with("The clump of 12 will stay")
  sky = Sky(:april, Giant { stop: 15 }, [clump_at(:swift, 5, 4), clump_at(:brisk, 7, 12)])
  nudge = Nudge { from: at(:brisk, 7), direction: :inward }
  mouse.tap(tab, handles.arrow_point(sky, nudge) else panic("there's a track inside the Brisk one"))
  play_and_watch(tab)
  expect tab.texts(css(".clump")) == ["16"]
}

// Its stops are orange too, but they can be seen through.
fn has_giant(tab: BrowserTab, stop: Int) -> Bool {
  pixel = on_screen(tab, chart.giant_point(Giant { stop }))
  found = tab.color_at(css("#chart"), pixel.x, pixel.y)
  found.r > 140 and found.a == 255
}

test "looking ahead shows that month's dust, giant and rings, and returning puts them back" {
  set_time_limit(120s)
  tab = open_sky(12)
  tab.click("Look at May")
  expect stops_with_dust(tab) == ["swift 8", "brisk 9"]
  expect has_giant(tab, 17) and not has_giant(tab, 11)
  expect has_ring(tab, stop_point(:brisk, 13), :mira)
    and has_ring(tab, stop_point(:swift, 4), :theo)
  tab.click("Return to February")
  expect stops_with_dust(tab) == ["swift 9", "brisk 3"]
  expect has_giant(tab, 11) and not has_giant(tab, 17)
  expect not has_ring(tab, stop_point(:brisk, 13), :mira)
}

test "playing to a later month needs no plan, and puts the chart there without any motion" {
  set_time_limit(120s)
  tab = open_game()
  choose_sky(tab, 12)
  for button in ["Look at May", "Play to May"] { tab.click(button) }
  expect stops_with_dust(tab) == ["swift 8", "brisk 9"] and has_giant(tab, 17)
  expect tab.is_visible("It's May") and tab.is_visible("0 nudges · par 5")
}

test "a later month is planned on the chart, but not the last night's" {
  set_time_limit(120s)
  tab = open_sky(1)
  tab.click("Later")
  mouse.tap(tab, stop_point(:steady, 3))
  mouse.tap(tab, stop_point(:slow, 4))
  for button in ["Earlier", "Later"] { tab.click(button) }
  expect stops_with_dust(tab) == ["swift 4", "brisk 13", "slow 4"]
  mouse.tap(tab, chart.center)
  tab.click("Look at August")
  mouse.tap(tab, stop_point(:swift, 3))
  mouse.tap(tab, stop_point(:brisk, 4))
  expect planned(tab) == "" and tab.is_disabled("Outward")
}

test "a drag doesn't carry over to another month's nudge from the same stop" {
  set_time_limit(120s)
  tab = open_sky(1)
  plan_in(tab, "April", "3 at Steady stop 1", "Inward")
  plan_in(tab, "May", "3 at Brisk stop 3", "Inward")
  plan_in(tab, "July", "5 at Brisk stop 3", "Outward")
  tab.click("Look at May")
  mouse.put_down(tab, stop_point(:swift, 2))
  for _ in 0..2 { tab.press("]") }
  mouse.move_to(tab, chart.center)
  mouse.lift(tab)
  expect planned(tab) == "inward inward outward"
}

test "after a miss, pressing the chart leaves the plan alone" {
  tab = open_sky(1)
  plan_in(tab, "May", "8 at Swift stop 4", "Outward")
  for _ in 0..2 { tab.press("n") }
  mouse.tap(tab, stop_point(:swift, 4))
  mouse.tap(tab, chart.center)
  expect status(tab).starts_with("Mira was promised") and planned(tab) == "outward"
}
