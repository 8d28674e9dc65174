// What a double press and a held key do. This is all of the rule that one gesture never acts both
// on what was pressed and on what took its place.
//
// The second half of a double press is dropped if the first half put something else there. Usually
// that's another control, which `watch` can see for itself. The chart and the main button can stay
// where they are and yet mean something else, so their presses come through here. A held key
// repeats, except where it would close a second dialog, or return to this month and then play it.
import browser
import ../picture/point { Point }
import ../session
import ./gestures

// Two presses are one gesture within this long of the first's end, and this many pixels.
const double_press_time = 600ms
const double_press_reach = 24.0

// `has_new_meaning` is for a control that's still there, but now does something else.
data Press { at: Point, control: Element?, has_new_meaning: Bool = false }

// The last press that counted.
var last: Press? = none
var is_dropping = false

// Whether the main button's key was last pressed while looking ahead.
var has_key_returned = false

// These hear each event before any control does.
pub fn watch() {
  window.on_pointerdown(event => begin(event), capture: true)
  window.on_pointerup(_ => if not @is_dropping { wait_for_second_press() }, capture: true)
  window.on_mousedown(event => if @is_dropping { drop(event) }, capture: true)

  // A click that comes from a key has no count.
  window.on_click(event => if @is_dropping and event.detail > 0 { drop(event) }, capture: true)

  // Each repeat of a held Escape would close another dialog.
  window.on_keydown(
    event => if event.repeat and event.key == "Escape" { drop(event) },
    capture: true,
  )
}

// Picking a clump brings up its arrows, and one of them may be nearer than it is.
pub fn on_chart(event: PointerEvent) {
  handle = gestures.handle_under(event)
  gestures.begin(event)
  if gestures.handle_under(event) != handle { note_new_meaning() }
}

// "Return to February" turns into February's move.
pub fn on_main_button() {
  if session.is_looking_ahead { note_new_meaning() }
  session.go_on()
}

// Likewise its key, which doesn't go on to play months while it's held after returning.
pub fn on_main_key(event: KeyEvent) {
  if not event.repeat { @has_key_returned = session.is_looking_ahead }
  if not (event.repeat and @has_key_returned) { session.go_on() }
}

fn note_new_meaning() {
  if edit @last is some(press) { press.has_new_meaning = true }
}

// This is a timer, and not a time to compare, since making up a sky can keep the page busy for
// longer. A press that was made meanwhile is heard before the timer is.
action wait_for_second_press() {
  restart if running

  await sleep(double_press_time)
}

fn begin(event: browser.PointerEvent) {
  press = Press {
    at: Point { x: event.client_x, y: event.client_y },
    control: control_of(event.target_element),
  }

  @is_dropping = wait_for_second_press.running
    and @last is some(first)
    and first.at.distance_to(press.at) <= double_press_reach
    and first.has_given_way_to(press)

  if @is_dropping {
    event.stop_propagation()
  } else {
    @last = press
    wait_for_second_press.stop()
  }
}

// A quick press on the control next door counts, as long as the first is still in its place.
fn Press.has_given_way_to(self, next: Press) -> Bool {
  now_there = control_of(document.element_from_point(@at.x, @at.y))
  @has_new_meaning or (next.control != @control and now_there != @control)
}

fn control_of(element: Element?) -> Element? { (try element).closest("button, canvas, dialog") }

fn drop(event: Event) {
  event.prevent_default()
  event.stop_propagation()
}
