import test_tabs { BrowserTab, css, open_blank_tab, wait }
import ../friends { Friend }
import ../helpers/pixels { color_at, on_screen, stop_point }
import ../helpers/pointers { mouse }
import ../helpers/steps {
  choose_sky, open_game, open_sky, plan_first_nudge, planned, play_and_watch, showers,
}
import ../picture/bodies
import ../picture/chart
import ../picture/point { Point }
import ../rules/giant { Giant }
import ../rules/tracks { Place, Track }

with test_tabs

// Reads the canvas beside where each stop's number would be.
fn stops_with_dust(tab: BrowserTab) -> List<Text> {
  wait(400ms)
  var found = List<Text>()
  for track in Track.all {
    for stop in 0..track.length {
      if color_at(tab, stop_point(track, stop) + Point { x: -13.0, y: 0.0 }) == bodies.dust_color {
        found.push("{track.name} {stop}")
      }
    }
  }

  found
}

test "the chart has dust on just the stops that hold it, or that it's aimed at" {
  set_time_limit(120s)
  tab = open_game()
  expect stops_with_dust(tab) == ["swift 1", "brisk 11", "steady 1"]
  plan_first_nudge(tab)
  expect stops_with_dust(tab) == ["swift 1", "brisk 11", "slow 1"]
  tab.click("Outward")
  play_and_watch(tab)
  expect stops_with_dust(tab) == ["swift 4", "brisk 13", "steady 3"]
}

// A ring is dashed, so this looks along a short stretch of it.
fn has_ring(tab: BrowserTab, at: Point, friend: Friend) -> Bool {
  List.filled_by(8, step => at.orbit(28.0, F64(step) * 0.07)).any(point => {
    found = color_at(tab, point)
    (found.red - friend.color.red).abs() < 30 and (found.green - friend.color.green).abs() < 30
  })
}

test "each night's crossing and its ring are in its friend's color" {
  tab = open_game()
  wait(400ms)
  below_label = Point { x: 0.0, y: 16.0 }
  expect color_at(tab, stop_point(:slow, 2) + below_label) == Friend.mira.color
  expect color_at(tab, stop_point(:brisk, 3) + below_label) == Friend.theo.color
  expect has_ring(tab, stop_point(:slow, 1), :mira)
  expect has_ring(tab, stop_point(:brisk, 11), :theo)
  expect has_ring(tab, stop_point(:swift, 1), :juno)
  expect not has_ring(tab, stop_point(:slow, 0), :mira)
}

test "undoing a month while it plays out puts the dust straight back" {
  tab = open_game()
  tab.click("Wait until May")
  wait(200ms)
  tab.click("Undo")
  expect stops_with_dust(tab) == ["swift 1", "brisk 11", "steady 1"]
}

test "with reduced motion, the dust arrives at once" {
  tab = open_game()
  tab.set_reduced_motion(true)
  tab.click("Wait until May")
  expect stops_with_dust(tab) == ["swift 4", "brisk 13", "steady 3"]
}

fn is_shaded(tab: BrowserTab, stop: Int) -> Bool {
  angle = chart.angle_of(Place { track: :slow, stop }) + 0.09
  found = color_at(tab, chart.center.orbit(chart.radius(:slow), angle))
  found.red > found.blue
}

test "Earth, the giant and its orange stops move on with the month" {
  tab = open_game()
  choose_sky(tab, 2)
  play_and_watch(tab)
  expect List.filled_by(24, stop => stop).filter(stop => is_shaded(tab, stop)) == [7, 8, 9, 10]

  // The giant is at stop 18 of 30, and Earth is at September's, just left of the bottom of its
  // track.
  expect color_at(tab, Point { x: 239.0, y: 859.0 }).red > 140
  ocean = color_at(tab, Point { x: 436.0, y: 617.0 })
  expect ocean.blue > 190 and ocean.red < 60
}

test "the second sky's green ring comes alongside the clump of 5, as its advice says" {
  tab = open_game()
  choose_sky(tab, 2)
  play_and_watch(tab, months: 2)
  expect has_ring(tab, stop_point(:brisk, 7), :theo)
  mouse.tap(tab, stop_point(:swift, 5))
  mouse.tap(tab, stop_point(:brisk, 7))
  expect showers(tab) == "– – – 2 5 – 3"
}

// Its stops are orange too, but they can be seen through.
fn has_giant(tab: BrowserTab, stop: Int) -> Bool {
  pixel = on_screen(tab, chart.giant_point(Giant { stop }))
  found = tab.color_at(css("#chart"), pixel.x, pixel.y)
  found.r > 140 and found.a == 255
}

test "looking ahead shows that month's dust, giant and rings, and returning puts them back" {
  set_time_limit(120s)
  tab = open_sky(12)
  tab.click("Look at May")
  expect stops_with_dust(tab) == ["swift 8", "brisk 9"]
  expect has_giant(tab, 17) and not has_giant(tab, 11)
  expect has_ring(tab, stop_point(:brisk, 13), :mira)
    and has_ring(tab, stop_point(:swift, 4), :theo)
  tab.click("Return to February")
  expect stops_with_dust(tab) == ["swift 9", "brisk 3"]
  expect has_giant(tab, 11) and not has_giant(tab, 17)
  expect not has_ring(tab, stop_point(:brisk, 13), :mira)
}

test "playing to a later month needs no plan, and puts the chart there without any motion" {
  set_time_limit(120s)
  tab = open_game()
  choose_sky(tab, 12)
  for button in ["Look at May", "Play to May"] { tab.click(button) }
  expect stops_with_dust(tab) == ["swift 8", "brisk 9"] and has_giant(tab, 17)
  expect tab.is_visible("It's May") and tab.is_visible("0 nudges · par 5")
}

test "a later month is planned on the chart, but not the last night's" {
  set_time_limit(120s)
  tab = open_sky(1)
  tab.click("Later")
  mouse.tap(tab, stop_point(:steady, 3))
  mouse.tap(tab, stop_point(:slow, 4))
  for button in ["Earlier", "Later"] { tab.click(button) }
  expect stops_with_dust(tab) == ["swift 4", "brisk 13", "slow 4"]
  mouse.tap(tab, chart.center)
  tab.click("Look at August")
  mouse.tap(tab, stop_point(:swift, 3))
  mouse.tap(tab, stop_point(:brisk, 4))
  expect planned(tab) == "" and tab.is_disabled("Outward")
}
