// What a player can see at one time on a phone, which is held upright or on its side.
import test_tabs { BoundingBox, BrowserTab, css, open_blank_tab, wait }
import ./playing { status }

with test_tabs

// `chart` is the width that the chart mustn't fall below.
table Phone | width: Int | height: Int | chart: F64 {
  upright   | 375        | 667         | 375.0
  sideways  | 844        | 390         | 371.0
}

// A touch screen makes the buttons taller.
fn open_on(phone: Phone, has_touch: Bool, sky: Int) -> BrowserTab {
  tab = open_blank_tab()
  if has_touch { tab.add_touch_screen() }
  tab.resize(phone.width, phone.height)
  tab.set_reduced_motion(true)
  tab.visit("/")
  tab.set_frame_rate(5)
  tab.store(:local, "progress", "\{\"level\": {sky}}")
  tab.reload()
  tab
}

fn Phone.shows(self, box: BoundingBox) -> Bool {
  0.0 <= box.x <= F64(@width) - box.width and -0.5 <= box.y <= F64(@height) + 0.5 - box.height
}

// Scrolls until the buttons are at the foot of the screen, and looks for the rest from there.
fn expect_all_in_view(tab: BrowserTab, phone: Phone) {
  tools = tab.bounding_box(css(".tools"))
  tab.scroll_by(css(".tools"), 0.0, tools.y + tools.height - F64(phone.height))
  wait(400ms)
  for part in ["#chart", ".promises li", ".controls [role=status]", ".controls button"] {
    boxes = tab.bounding_boxes(css(part))
    expect not boxes.is_empty() and boxes.all(box => phone.shows(box))
  }

  expect tab.bounding_box(css("#chart")).width >= phone.chart
}

test "a hint can be read along with the chart, the promises and the buttons" {
  set_time_limit(120s)
  phone = each(Phone.all)
  tab = open_on(phone, each(false, true), 12)
  tab.click("Hint")
  expect status(tab) == "Wait this month. It takes 5 nudges from here."
  expect_all_in_view(tab, phone)
}

test "so can the longer sentence that tells of a split" {
  set_time_limit(120s)
  phone = each(Phone.all)
  tab = open_on(phone, each(false, true), 9)
  tab.click("Clump of 7 at Slow stop 17")
  expect status(tab).ends_with("Then the giant will split it into 4 and 3.")
  expect_all_in_view(tab, phone)
}
