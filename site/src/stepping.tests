// Earlier and Later under a pointer that doesn't move, on a desktop or a tablet.
import test_tabs { css, wait }
import ./helpers/steps { crowding, month_shown, open_sized, plan_in, score, status }

with test_tabs

test "seven presses at one place look seven months ahead, past a month with six clumps" {
  set_time_limit(120s)
  (width, height, has_touch) = each((1366, 640, false), (1280, 800, false), (1024, 690, true))
  tab = open_sized(width, height, has_touch, 9)
  plan_in(tab, "August", "4 at Brisk stop 3", "Outward")
  tab.click("Return to April")
  tab.hover("Later")
  at_first = tab.bounding_box("Later")
  for _ in 0..7 {
    wait(1s)
    tab.pointer_down()
    tab.pointer_up()
    expect tab.bounding_box("Later") == at_first
    if month_shown(tab) == "Looking ahead to October" { expect tab.count(css(".clump")) == 6 }
  }

  expect month_shown(tab) == "Looking ahead to November" and tab.is_disabled("Undo")
  expect score(tab) == "0 nudges + 1 planned · par 3"
}

const windows = [
  (1920, 950), (1366, 640), (1280, 800), (1024, 690), (800, 600), (820, 1180), (768, 1024),
  (600, 960), (460, 800),
]

test "the tools stay put from a plan's first month to its last, with up to eight clumps" {
  set_time_limit(240s)
  (width, height) = each(windows)
  tab = open_sized(width, height, each(false, true), 29)
  tab.set_frame_rate(1)
  for (clump, direction) in crowding {
    for button in ["Clump of {clump}", direction, "Later"] { tab.click(button) }
  }

  tab.press("n")
  tools = css(".tools button")
  at_first = tab.bounding_boxes(tools)
  var counts = Set<Int>()
  while tab.is_enabled("Later") {
    tab.press("]")
    counts.add(tab.count(css(".clump")))
    expect tab.bounding_boxes(tools) == at_first

    // That isn't at the cost of a button that's squeezed, covered or cut off.
    boxes = tab.bounding_boxes(css(".controls button:not(.tools *)"))
    expect boxes.all(box => min(box.width, box.height) >= 38.0)
    expect every index, box in boxes { not boxes[..index].any(other => box.overlaps(other)) }
    expect not tab.overflows_horizontally(css(".controls, .onward, .onward button"))
  }

  expect counts == Set.of([3, 4, 5, 6, 8])
}

test "nor does the longest sentence move them, in the narrowest columns" {
  set_time_limit(120s)
  (width, height) = each((1024, 690), (449, 800))
  tab = open_sized(width, height, true, 6)
  for key in "h ] h ] h ] h ] h n".words() { tab.press(key) }
  at_first = tab.bounding_box(css(".tools"))
  var said = List<Text>()
  while tab.is_enabled("Later") {
    said.push(status(tab))
    tab.press("]")
    expect tab.bounding_box(css(".tools")) == at_first
  }

  expect said.any(it => it.contains("the giant will fling it"))
}
