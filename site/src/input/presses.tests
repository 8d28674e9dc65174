// Double clicks, double taps and held keys.
import json
import test_tabs { BoundingBox, BrowserTab, css, wait }
import ../helpers/pixels { stop_point }
import ../helpers/pointers { Pointer, finger, middle, mouse }
import ../helpers/steps {
  all_that_stands, choose_sky, month_shown, open_sized, open_sky, open_storm_plan, picked,
  plan_each, play_to, rush_hour, score, storm,
}
import ../picture/point { Point }
import ../rules/helpers { storm_plan }
import ../rules/unfinished { Unfinished }

with test_tabs

// Presses where the target is at first, a second after the step before and before the next.
fn press_repeatedly(tab: BrowserTab, pointer: Pointer, target: Str, times: Int, gap: Duration) {
  wait(1s)
  at = middle(tab.bounding_box(target))
  for done in 0..times {
    if done > 0 { wait(gap) }
    pointer.tap_window(tab, at)
  }

  wait(1s)
}

fn double_click(tab: BrowserTab, target: Str, gap: Duration) {
  press_repeatedly(tab, mouse, target, 2, gap)
}

fn hold(tab: BrowserTab, key: Str, repeats: Int = 4, gap: Duration = 500ms) {
  tab.key_down(key)
  for _ in 0..repeats {
    wait(gap)
    tab.key_repeat(key)
  }

  tab.key_up(key)
}

const gaps = [60ms, 150ms, 250ms]

test "a double click returns, plays to a month or closes a shower, and does no more" {
  set_time_limit(180s)
  (tab, gap) = (open_storm_plan(), each(gaps))
  tab.click("Look at June")
  double_click(tab, "Return to February", gap)
  expect month_shown(tab) == "It's February" and tab.is_disabled("Undo")
  tab.click("Look at June")
  double_click(tab, "Play to June", gap)
  expect month_shown(tab) == "It's June" and not tab.is_visible(css("#night-sky"))
  expect score(tab) == "1 nudge + 4 planned · par 5"
  play_to(tab, "July")
  double_click(tab, "Back to the chart", gap)
  expect month_shown(tab) == "It's July" and picked(tab) == "16 Outward"
  expect score(tab) == "2 nudges + 3 planned · par 5"
}

test "neither a double click nor a held Escape skips a shower" {
  set_time_limit(180s)
  tab = open_storm_plan()
  play_to(tab, "December")
  double_click(tab, "Back to the chart", each(gaps))
  expect tab.has_text(css(".remark"), "Theo")
  hold(tab, "escape")
  expect tab.has_text(css(".remark"), "Juno") and tab.count(css(".verdict .earned")) == 3
  tab.press("escape")
  expect not tab.is_visible(css("#night-sky"))
}

test "a double click or tap on a sky in the list leaves its plan whole" {
  set_time_limit(180s)
  (pointer, width, height) = each((mouse, 1280, 800), (finger, 375, 667))
  tab = open_sized(width, height, pointer == finger, 9)
  plan_each(tab, rush_hour)
  for gap in gaps {
    choose_sky(tab, 1)
    tab.click("Skies")
    press_repeatedly(tab, pointer, css("[aria-label^='Sky 9,']"), 2, gap)
    expect month_shown(tab) == "It's April" and score(tab) == "0 nudges + 3 planned · par 3"
  }
}

test "quick presses of Later, Earlier, the main button and Undo each count" {
  set_time_limit(120s)
  (tab, pointer) = (open_sky(12), each(mouse, finger))
  tab.set_reduced_motion(each(false, true))
  for (target, times, month) in [
    ("Later", 3, "Looking ahead to May"),
    ("Earlier", 2, "Looking ahead to March"),
    ("Return to February", 1, "It's February"),
    ("Wait until March", 3, "It's May"),
    ("Undo", 2, "It's March"),
  ] {
    press_repeatedly(tab, pointer, target, times, 150ms)
    expect month_shown(tab) == month
  }
}

test "two presses are one only within 0.6 s and 24 pixels" {
  set_time_limit(120s)
  (gap, pixels, month) = each(
    (500ms, 0.0, "February"),
    (700ms, 0.0, "March"),
    (150ms, 20.0, "February"),
    (150ms, 30.0, "March"),
  )

  tab = open_sized(1280, 800, false, 12)
  tab.click("Look at June")
  wait(1s)
  box = tab.bounding_box("Return to February")
  left_end = Point { ..middle(box), x: box.x + 10.0 }
  mouse.tap_window(tab, left_end)
  wait(gap)
  mouse.tap_window(tab, left_end + Point { x: pixels, y: 0.0 })
  expect month_shown(tab) == "It's {month}"
}

// Each is reached from the storm plan, which is in February.
table Scene   | buttons: List<Text> {
  looking     | ["Look at June"]
  night_next  | ["Look at July"]
  shower      | ["Look at July", "Play to July"]
  showers     | ["Look at December", "Play to December"]
  last_shower | ["Look at December", "Play to December", "Back to the chart", "Back to the chart"]
  skies       | ["Look at April", "Skies"]
  help        | ["Look at April", "How to play"]
}

// What the page shows and has saved, once `steps` have been taken from that scene.
fn Scene.after(self, tab: BrowserTab, steps: fn()) -> (Text, Text?) {
  @reach(tab)
  steps()
  all_that_stands(tab)
}

// The buttons are pressed by Enter, which is never half of a double press.
fn Scene.reach(self, tab: BrowserTab) {
  var games = Unfinished {}
  games.keep(12, storm_plan())
  tab.store(:local, "games", json.encode(games))
  tab.store(:local, "progress", `{"level": 12}`)
  tab.reload()
  tab.set_frame_rate(1)
  for button in @buttons { tab.press_in(button, "enter") }
}

// The clumps, the aims and the tools are left out, as they stay what they are when they're pressed.
test "a double press on any button that gives way to something else does what one press does" {
  set_time_limit(240s)
  (pointer, width, height) = each((mouse, 1280, 800), (finger, 375, 1000))
  tab = open_sized(width, height, pointer == finger, 12)
  scene = each(Scene.all)
  scene.reach(tab)
  has_dialog = tab.count(css("dialog")) > 0
  buttons = css(if has_dialog { "dialog button" } else { "header button, .onward button" })
  corner = Point { x: 3.0, y: 400.0 }
  var places: List<Point> = if has_dialog { [corner] } else { [] }
  places.append(tab.bounding_boxes(buttons).map(middle).filter(at => at.y < F64(height)))
  for at in places {
    once = scene.after(tab, () => pointer.tap_window(tab, at))
    expect once == scene.after(tab, () => {
      pointer.tap_window(tab, at)
      wait(300ms)
      pointer.tap_window(tab, at + Point { x: 4.0, y: -3.0 })
    })
  }
}

test "a double click that picks a clump doesn't also press the arrow that appears" {
  set_time_limit(120s)
  tab = open_sky(1)
  for toward in [stop_point(:slow, 1), stop_point(:brisk, 1)] {
    for share in [0.3, 0.6] {
      for _ in 0..2 { mouse.tap(tab, stop_point(:steady, 1).toward(toward, share)) }
      expect picked(tab) == "3"
      tab.click("Clump of 3 at Steady stop 1")
    }
  }
}

test "a held key that closes, returns or plays to a month does what one press does" {
  set_time_limit(240s)
  tab = open_sky(12)
  scene = each(Scene.all)
  for key in ["escape", "enter", "n", "p"] {
    once = scene.after(tab, () => tab.press(key))
    expect once == scene.after(tab, () => hold(tab, key))
  }
}

test "a held N that starts in this month plays on, as far as the first shower" {
  set_time_limit(120s)
  tab = open_sized(1280, 800, false, 12)
  tab.set_reduced_motion(each(false, true))
  plan_each(tab, storm[..2])
  tab.click("Return to February")
  wait(1s)
  hold(tab, "n", repeats: 20, gap: 30ms)
  wait(2s)
  expect month_shown(tab) == "It's July" and score(tab) == "2 nudges · par 5"
  expect tab.has_text(css(".remark"), "Mira")
  expect tab.is_visible("Earth runs through 16 grains of comet dust.")
}
