// Taps and drags on the chart. Pinches and swipes are in zooming.tests.
import test_tabs { css, open_blank_tab, wait }
import ../helpers/pixels { scale, stop_point }
import ../helpers/pointers { empty_corner, finger, mouse, second_finger }
import ../helpers/steps {
  choose_sky, open_game, open_sized, open_sky, picked, plan_each, plan_first_nudge, plan_in,
  planned, play_and_watch, press_main_button, score, showers, status, storm,
}
import ../rules/giant { Giant }
import ../rules/helpers { at, clump_at }
import ../rules/sky { Nudge, Sky }

with test_tabs

test "pressing a clump and then its arrow plans a nudge, and pressing empty space drops it" {
  tab = open_game()
  mouse.tap(tab, stop_point(:steady, 1))
  mouse.tap(tab, stop_point(:slow, 1))
  expect showers(tab) == "– 3 – 5 8"
  mouse.tap(tab, chart.center)
  expect tab.is_visible("Wait until May") and tab.is_disabled("Outward")
}

test "a dragged clump follows the pointer until it's let go" {
  tab = open_game()
  mouse.put_down(tab, stop_point(:steady, 1))
  mouse.move_to(tab, stop_point(:brisk, 1))
  expect status(tab).contains("move to the Brisk track")
  mouse.move_to(tab, stop_point(:steady, 1))
  expect status(tab).contains("stay on the Steady track")
  mouse.move_to(tab, stop_point(:slow, 1))
  mouse.lift(tab)
  mouse.move_to(tab, chart.center)
  expect status(tab).contains("move to the Slow track")
}

test "a clump can't be dragged into the sun" {
  tab = open_game()
  mouse.drag(tab, [stop_point(:swift, 1), chart.center])
  expect status(tab).contains("stay on the Swift track")
}

test "a second finger doesn't disturb a drag, and an interrupted drag plans nothing" {
  tab = open_blank_tab()
  tab.add_touch_screen()
  tab.visit("/")
  finger.put_down(tab, stop_point(:steady, 1))
  finger.move_to(tab, stop_point(:slow, 1))
  second_finger.put_down(tab, empty_corner)
  expect tab.is_visible("Nudge, and go on to May")
  tab.cancel_touch()
  expect tab.is_visible("Wait until May")
}

test "an interrupted drag puts back the hint that it turned round, and saves that" {
  tab = open_sized(375, 667, true, 1)
  tab.click("Hint")
  wait(1s)
  finger.put_down(tab, stop_point(:slow, 1))
  finger.move_to(tab, stop_point(:brisk, 1))
  expect picked(tab) == "3 Inward"
  tab.cancel_touch()
  expect picked(tab) == "3 Outward"
  expect status(tab) == "Nudge the clump of 3 outward, as shown. It takes 1 nudge from here."
  tab.reload()
  expect picked(tab) == "3 Outward"
}

test "a press on empty chart is a tap only if it moves no more than 10 pixels" {
  tab = open_sized(1280, 800, false, 12)
  plan_each(tab, storm[..1])
  pixel = Point { x: 1.0 / scale(tab), y: 0.0 }
  wait(1s)
  mouse.drag(tab, [empty_corner, empty_corner + pixel * 14.0])
  expect picked(tab) == "12 Inward"
  wait(1s)
  mouse.drag(tab, [empty_corner, empty_corner + pixel * 8.0])
  expect picked(tab) == "" and score(tab) == "0 nudges · par 5"
}

test "an aimed clump can be dragged back" {
  tab = open_game()
  plan_first_nudge(tab)
  mouse.put_down(tab, stop_point(:slow, 1))
  mouse.move_to(tab, stop_point(:slow, 1) + Point { x: 3.0, y: 3.0 })
  expect tab.is_visible("Nudge, and go on to May")
  mouse.move_to(tab, stop_point(:steady, 1))
  mouse.lift(tab)
  expect tab.is_visible("Wait until May")
}

test "a clump that's dragged back from the Swift track isn't aimed the other way" {
  tab = open_game()
  tab.click("Clump of 5 at Brisk stop 11")
  tab.click("Inward")
  mouse.drag(tab, [stop_point(:swift, 8), stop_point(:brisk, 11)])
  expect status(tab) == "The clump of 5 will stay on the Brisk track, and go 2 stops."
}

test "a hint that's asked for in the middle of a drag isn't turned round by it" {
  tab = open_game()
  mouse.put_down(tab, stop_point(:swift, 1))
  tab.press("h")
  mouse.move_to(tab, chart.center)
  mouse.lift(tab)
  expect status(tab).starts_with("Nudge the clump of 3 outward")
}

test "once its clump is no longer the picked one, nothing that a drag does changes the page" {
  set_time_limit(120s)
  keys = each("left o", "right o", "h", "n right o")
  tab = open_game()
  choose_sky(tab, 2)
  finger.put_down(tab, stop_point(:swift, 9))
  expect status(tab).starts_with("The clump of 5")
  for key in keys.words() { tab.press(key) }
  before = tab.screen()
  finger.move_to(tab, chart.center)
  expect tab.screen() == before
  tab.cancel_touch()
  expect tab.screen() == before
}

test "a drag that the night sky interrupts is over" {
  tab = open_game()
  plan_first_nudge(tab)
  press_main_button(tab)
  mouse.put_down(tab, stop_point(:swift, 4))
  wait(2s)
  mouse.lift(tab)
  tab.press("escape")
  tab.click("Clump of 8 at Swift stop 4")
  mouse.move_to(tab, stop_point(:slow, 10))
  expect tab.is_visible("Wait until June")
}

test "of two clumps side by side, either can be picked, or one nudged into the other" {
  tab = open_game()
  choose_sky(tab, 12)
  play_and_watch(tab, months: 2)
  (inner, outer) = (stop_point(:swift, 5), stop_point(:brisk, 7))
  mouse.tap(tab, inner)
  mouse.tap(tab, outer)
  expect status(tab).starts_with("The clump of 12 will stay")
  sky = Sky(:april, Giant { stop: 15 }, [clump_at(:swift, 5, 4), clump_at(:brisk, 7, 12)])
  nudge = Nudge { from: at(:brisk, 7), direction: :inward }
  mouse.tap(tab, handles.arrow_point(sky, nudge) else panic("there's a track inside the Brisk one"))
  play_and_watch(tab)
  expect tab.texts(css(".clump")) == ["16"]
}

test "a drag doesn't carry over to another month's nudge from the same stop" {
  set_time_limit(120s)
  tab = open_sky(1)
  plan_in(tab, "April", "3 at Steady stop 1", "Inward")
  plan_in(tab, "May", "3 at Brisk stop 3", "Inward")
  plan_in(tab, "July", "5 at Brisk stop 3", "Outward")
  tab.click("Look at May")
  mouse.put_down(tab, stop_point(:swift, 2))
  for _ in 0..2 { tab.press("]") }
  mouse.move_to(tab, chart.center)
  mouse.lift(tab)
  expect planned(tab) == "inward inward outward"
}

test "after a miss, pressing the chart leaves the plan alone" {
  tab = open_sky(1)
  plan_in(tab, "May", "8 at Swift stop 4", "Outward")
  for _ in 0..2 { tab.press("n") }
  mouse.tap(tab, stop_point(:swift, 4))
  mouse.tap(tab, chart.center)
  expect status(tab).starts_with("Mira was promised") and planned(tab) == "outward"
}
