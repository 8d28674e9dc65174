// The mouse and the fingers, for the page's tests. A `point` is in the chart's own units, and
// pressing it fails if something covers the chart there.
import test_tabs { BoundingBox, BrowserTab, css }
import ../picture/point { Point }
import ./pixels { on_screen }

pub type Pointer = mouse | finger(number: Int)

pub const mouse = Pointer.mouse
pub const finger = Pointer.finger(1)
pub const second_finger = Pointer.finger(2)

pub const empty_corner = Point { x: 100.0, y: 900.0 }

pub fn Pointer.put_down(self, tab: BrowserTab, point: Point) {
  @put_down_on(tab, css("#chart"), on_screen(tab, point))
}

// `pixel` is measured from the target's top left corner.
pub fn Pointer.put_down_on(self, tab: BrowserTab, target: Str, pixel: Point) {
  match self {
    :mouse => {
      tab.point_at(target, pixel.x, pixel.y)
      tab.pointer_down()
    }
    :finger(number) => tab.finger_down(target, pixel.x, pixel.y, finger: number)
  }
}

pub fn Pointer.move_to(self, tab: BrowserTab, point: Point) {
  pixel = on_screen(tab, point)
  match self {
    :mouse => tab.point_at(css("#chart"), pixel.x, pixel.y)
    :finger(number) => tab.finger_move(css("#chart"), pixel.x, pixel.y, finger: number)
  }
}

pub fn Pointer.lift(self, tab: BrowserTab) {
  match self {
    :mouse => tab.pointer_up()
    :finger(number) => tab.finger_up(finger: number)
  }
}

pub fn Pointer.tap(self, tab: BrowserTab, point: Point) { @drag(tab, [point]) }

pub fn Pointer.drag(self, tab: BrowserTab, path: [Point]) {
  @put_down(tab, path[0])
  for point in path[1..] { @move_to(tab, point) }
  @lift(tab)
}

// Presses whatever is at that pixel of the window.
pub fn Pointer.tap_window(self, tab: BrowserTab, pixel: Point) {
  top = css(if tab.count(css("dialog")) > 0 { "dialog" } else { "html" })
  box = tab.bounding_box(top)
  @put_down_on(tab, top, pixel - Point { x: box.x, y: box.y })
  @lift(tab)
}

pub fn middle(box: BoundingBox) -> Point {
  Point { x: box.x + box.width / 2.0, y: box.y + box.height / 2.0 }
}
