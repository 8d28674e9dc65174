// One gesture never acts both on what was pressed and on what took its place. This hears each press
// before any control does, and drops the second half of such a gesture.
import browser
import ../picture/point { Point }

// Two presses are one gesture within this long of the first's end, and this many pixels.
const double_press_time = 600ms
const double_press_reach = 24.0

// `has_new_meaning` is for a control that's still there, but now does something else.
data Press { at: Point, control: Element?, has_new_meaning: Bool = false }

// The last press that counted.
var last: Press? = none
var is_dropping = false

pub fn watch() {
  window.on_pointerdown(event => begin(event), capture: true)
  window.on_pointerup(_ => if not @is_dropping { wait_for_second_press() }, capture: true)
  window.on_mousedown(event => if @is_dropping { drop(event) }, capture: true)

  // A click that comes from a key has no count.
  window.on_click(event => if @is_dropping and event.detail > 0 { drop(event) }, capture: true)

  // Each repeat would close another dialog.
  window.on_keydown(
    event => if event.repeat and event.key == "Escape" { drop(event) },
    capture: true,
  )
}

// A control calls this when pressing it has changed what it does at that place.
pub fn note_new_meaning() {
  if edit @last is some(press) { press.has_new_meaning = true }
}

// This is a timer, and not a time to compare, since making up a sky can keep the page busy for
// longer. A press that was made meanwhile is heard before the timer is.
action wait_for_second_press() {
  restart if running

  await sleep(double_press_time)
}

fn begin(event: browser.PointerEvent) {
  press = Press {
    at: Point { x: event.client_x, y: event.client_y },
    control: control_of(event.target_element),
  }

  @is_dropping = wait_for_second_press.running
    and @last is some(first)
    and first.at.distance_to(press.at) <= double_press_reach
    and first.has_given_way_to(press)

  if @is_dropping {
    event.stop_propagation()
  } else {
    @last = press
    wait_for_second_press.stop()
  }
}

// A quick press on the control next door counts, as long as the first is still in its place.
fn Press.has_given_way_to(self, next: Press) -> Bool {
  now_there = control_of(document.element_from_point(@at.x, @at.y))
  @has_new_meaning or (next.control != @control and now_there != @control)
}

fn control_of(element: Element?) -> Element? { (try element).closest("button, canvas, dialog") }

fn drop(event: Event) {
  event.prevent_default()
  event.stop_propagation()
}
