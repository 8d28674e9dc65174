// Earlier and Later under a pointer that doesn't move, on a desktop or a tablet.
import test_tabs { css, wait }
import ./playing { month_shown, open_sized, plan_in, score }

with test_tabs

test "seven presses at one place look seven months ahead, past a month with six clumps" {
  set_time_limit(120s)
  (width, height, has_touch) = each((1366, 640, false), (1280, 800, false), (1024, 690, true))
  tab = open_sized(width, height, has_touch, 9)
  plan_in(tab, "August", "4 at Brisk stop 3", "Outward")
  tab.click("Return to April")
  tab.hover("Later")
  at_first = tab.bounding_box("Later")
  for _ in 0..7 {
    wait(1s)
    tab.pointer_down()
    tab.pointer_up()
    expect tab.bounding_box("Later") == at_first
    if month_shown(tab) == "Looking ahead to October" { expect tab.count(css(".clump")) == 6 }
  }

  expect month_shown(tab) == "Looking ahead to November" and tab.is_disabled("Undo")
  expect score(tab) == "0 nudges + 1 planned · par 3"
}
