// What a player can see at one time on a phone, which is held upright or on its side.
import test_tabs { BoundingBox, BrowserTab, css }
import ./helpers/pointers { middle }
import ./helpers/steps {
  crowding, month_shown, open_game, open_sized, plan_each, play_unwatched, score, status, storm,
}

with test_tabs

// `chart` is the width that the chart mustn't fall below.
table Phone      | width: Int | height: Int | chart: F64 {
  upright        | 375        | 667         | 375.0
  sideways       | 844        | 390         | 371.0
  small_upright  | 360        | 640         | 340.0
  short_sideways | 667        | 375         | 290.0
  low_sideways   | 780        | 360         | 290.0
}

fn open_on(phone: Phone, has_touch: Bool, sky: Int) -> BrowserTab {
  open_sized(phone.width, phone.height, has_touch, sky)
}

fn is_within(box: BoundingBox, width: Int, height: Int) -> Bool {
  0.0 <= box.x <= F64(width) - box.width and -0.5 <= box.y <= F64(height) + 0.5 - box.height
}

fn expect_all_in_view(tab: BrowserTab, phone: Phone) {
  expect_all_within(tab, phone.width, phone.height)
  expect tab.bounding_box(css("#chart")).width >= phone.chart
}

// Scrolls down until the buttons are on the screen, and looks for the rest from there.
fn expect_all_within(tab: BrowserTab, width: Int, height: Int) {
  tools = tab.bounding_box(css(".tools"))
  below = tools.y + tools.height - F64(height)
  if below > 0.5 { tab.scroll_by(css(".tools"), 0.0, below) }
  for part in [
    "#chart",
    ".promises li",
    ".month-shown",
    ".controls [role=status]",
    ".controls button",
  ] {
    boxes = tab.bounding_boxes(css(part))
    expect not boxes.is_empty() and boxes.all(box => is_within(box, width, height))
  }

  expect not tab.overflows_horizontally(css("html"))
  expect not tab.overflows_horizontally(css(".controls .primary"))
  expect not tab.overflows_horizontally(css(".onward"))
  if tab.is_visible(css("#play-to")) { expect not tab.overflows_horizontally(css("#play-to")) }

  // No two of them overlap, and each button is as large as it is on a desktop.
  boxes = tab.bounding_boxes(css("#chart, .promises, .controls :is(p, button)"))
  expect every index, box in boxes { not boxes[..index].any(other => box.overlaps(other)) }
  expect tab.bounding_boxes(css(".tools button")).all(box => box.height >= 32.0)
  expect tab.bounding_boxes(css(".controls button:not(.tools *)"))
    .all(box => min(box.width, box.height) >= 38.0)
}

test "a hint can be read along with the chart, the promises and the buttons" {
  set_time_limit(120s)
  phone = each(Phone.all)
  tab = open_on(phone, each(false, true), 12)
  tab.click("Hint")
  expect status(tab) == "Wait this month. It takes 5 nudges from here."
  expect_all_in_view(tab, phone)
}

test "so can the longer sentence that tells of a split" {
  set_time_limit(120s)
  phone = each(Phone.all)
  tab = open_on(phone, each(false, true), 9)
  tab.click("Clump of 7 at Slow stop 17")
  expect status(tab).ends_with("Then the giant will split it into 4 and 3.")
  expect_all_in_view(tab, phone)
}

test "a whole plan is laid out with no more scrolling, and nothing moves meanwhile" {
  set_time_limit(240s)
  phone = each(Phone.all)
  tab = open_on(phone, each(false, true), 12)
  expect_all_in_view(tab, phone)
  fixed = css(".heading, #chart, .promises, .month-shown, .tools button")
  at_first = tab.bounding_boxes(fixed)
  for (month, clump, direction) in storm {
    while month_shown(tab) != "Looking ahead to {month}" {
      tab.click("Later")
      expect tab.bounding_boxes(fixed) == at_first
    }

    for button in ["Clump of {clump}", direction] {
      tab.click(button)
      expect tab.bounding_boxes(fixed) == at_first
    }

    expect_all_in_view(tab, phone)
  }

  expect score(tab) == "0 nudges + 5 planned · par 5"
}

test "Play to September fits beside Return to February, and moves no other button" {
  set_time_limit(120s)
  phone = each(Phone.all)
  tab = open_on(phone, each(false, true), 12)
  plan_each(tab, storm)
  tab.reload()
  tab.scroll_by(css(".tools"), 0.0, -1000.0)
  expect_all_in_view(tab, phone)
  fixed = css("#chart, .promises, .month-shown, [role=status], .aims button, .tools button")
  at_first = tab.bounding_boxes(fixed)
  for _ in 0..7 {
    tab.click("Later")
    expect tab.bounding_boxes(fixed) == at_first
  }

  expect_all_in_view(tab, phone)
  expect_side_by_side(tab, "Return to February", "Play to September")
}

fn expect_side_by_side(tab: BrowserTab, first: Str, second: Str) {
  (left, right) = (tab.bounding_box(first), tab.bounding_box(second))
  expect left.y == right.y and left.x + left.width < right.x
}

test "it all stays in view, and the buttons stay put, as the dust is split up" {
  set_time_limit(120s)
  phone = each(Phone.all)
  tab = open_on(phone, each(false, true), 29)
  expect_all_in_view(tab, phone)
  before = tab.bounding_box(css(".tools"))
  for (clump, direction) in crowding {
    expect_all_in_view(tab, phone)
    for button in ["Hint", "Clump of {clump}", direction] {
      if tab.attribute(button, "aria-pressed") != "true" { tab.click(button) }
      expect_all_in_view(tab, phone)
    }

    expect tab.bounding_box(css(".tools")) == before
    play_unwatched(tab)
  }

  expect tab.count(css(".clump")) == 8
  expect_all_in_view(tab, phone)
  others = css(".clumps button, .aims button")
  crowd = tab.bounding_boxes(others)
  tab.click("Later")
  expect_all_in_view(tab, phone)
  expect tab.bounding_box(css(".tools")) == before and tab.bounding_boxes(others) == crowd

  // The longest names have to fit in the least room.
  for button in ["Undo", "Later", "Later"] { tab.click(button) }
  expect_all_in_view(tab, phone)
  expect_side_by_side(tab, "Return to September", "Play to November")
  expect tab.is_visible(css("#main-button svg")) == (phone == :sideways)
  expect tab.bounding_box(css(".tools")) == before
}

test "it all stays in view with one clump, through a fling, a win and a miss" {
  set_time_limit(120s)
  phone = each(Phone.all)
  tab = open_on(phone, each(false, true), 6)
  var said = List<Text>()
  for _ in 0..5 {
    // Turning a hint's aim off and on again says what its nudge will do.
    tab.click("Hint")
    for aim in tab.texts(css(".aims [aria-pressed=true]")) {
      for _ in 0..2 { tab.click(aim) }
    }

    said.push(status(tab))
    expect_all_in_view(tab, phone)
    play_unwatched(tab)
  }

  expect said.any(it => it.contains("the giant will fling it")) and tab.is_visible("Next sky")
  expect_all_in_view(tab, phone)
  tab.click("Start over")
  for _ in 0..3 { play_unwatched(tab) }
  expect status(tab).starts_with("Mira was promised")
  expect_all_in_view(tab, phone)
}

test "it all fits any phone from the smallest of those up, with no button smaller than at 375 by 667" {
  set_time_limit(240s)
  tab = open_on(:upright, true, each(1, 9, 12))
  for key in "] ] ] ] h".words() { tab.press(key) }
  buttons = css("header button, .controls button")
  least = tab.bounding_boxes(buttons)
  var sizes: List<(Int, Int)> = [(360, 640), (360, 800), (384, 690), (412, 732), (430, 932)]
  for width in [667, 700, 740, 799, 800, 844, 932] {
    for height in [360, 390, 430] { sizes.push((width, height)) }
  }

  for (width, height) in sizes {
    tab.resize(width, height)
    tab.scroll_by(css(".tools"), 0.0, -1000.0)
    expect_all_within(tab, width, height)

    // In a wider column, the icons go beside the words, as they do at 844 by 390.
    if width < 800 {
      expect every index, box in tab.bounding_boxes(buttons) {
        box.width > least[index].width - 0.5 and box.height > least[index].height - 0.5
      }
    }
  }
}

test "on a desktop, the calendar is still between the promises and the buttons" {
  tab = open_game()
  tab.resize(1280, 800)
  boxes = [".briefing", ".calendar", ".controls"].map(part => tab.bounding_box(css(part)))
  expect boxes.all(box => box.x == 824.0 and box.width == 432.0)
  expect boxes[0].y < boxes[1].y < boxes[2].y
  expect tab.bounding_box(css("#chart")).width.round() == 798.0
}

test "Start over doesn't move under a finger as the number of clumps changes" {
  set_time_limit(120s)
  tab = open_on(each(Phone.all), true, 5)
  var counts = Set<Int>(), heights = Set<Int>()
  for _ in 0..6 {
    counts.add(tab.count(css(".clump")))
    heights.add(tab.bounding_box(css(".controls")).height.to_int_clamped(0))
    tab.click("Hint")
    play_unwatched(tab)
  }

  expect counts.size > 1 and heights.size == 1
}

test "Undo's icon is above its word up to 448 pixels wide, and beside it from 449" {
  (width, is_above) = each((448, true), (449, false))
  tab = open_sized(width, 800, true, 12)
  icon = middle(tab.bounding_box(css(".tools button:first-child svg")))
  offset = icon - middle(tab.bounding_box("Undo"))
  expect (offset.y < -5.0) == is_above and (offset.x < -5.0) != is_above
}

test "the chart is beside the buttons from 560 pixels wide, up to 544 high" {
  (width, height, is_beside, chart_width) = each(
    (559, 400, false, 559.0),
    (560, 400, true, 197.0),
    (799, 544, true, 436.0),
    (799, 545, false, 672.0),
  )

  tab = open_sized(width, height, true, 12)
  (chart, controls) = (tab.bounding_box(css("#chart")), tab.bounding_box(css(".controls")))
  expect chart.width == chart_width
  expect (chart.x + chart.width <= controls.x) == is_beside
  expect (chart.y + chart.height <= controls.y) != is_beside
}

test "in a wide window, the calendar is below the buttons up to 544 pixels high, and then above" {
  (height, is_below) = each((544, true), (545, false))
  tab = open_sized(800, height, true, 12)
  (calendar, controls) = (tab.bounding_box(css(".calendar")), tab.bounding_box(css(".controls")))
  (upper, lower) = if is_below { (controls, calendar) } else { (calendar, controls) }
  expect upper.y + upper.height <= lower.y
}
