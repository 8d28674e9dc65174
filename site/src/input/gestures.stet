// What a tap, a drag and a pinch do on the chart.
//
// A tap picks a clump, aims it by an arrow, or on empty chart picks none. A drag aims the clump
// that it holds, and from empty chart does nothing. A pinch only zooms. Clumps and arrows answer a
// press at once, so that's taken back if it turns out to be half of a pinch, or is interrupted.
import browser
import ../picture/chart
import ../picture/handles { Handle }
import ../picture/point { Point }
import ../rules/hint { Hint }
import ../rules/plan { Plan }
import ../rules/tracks { Place }
import ../session

// A pointer that goes further than this many pixels isn't tapping.
const tap_reach = 10.0

// What a press has taken hold of. An arrow holds its clump, as if it had been dragged there.
type Grip = empty_chart | clump(drags_from: Point)

// The month that was shown before a press, and all that picking and aiming can change.
data Before { turn: Size, plan: Plan, selected: Place?, hint: Hint? }

// One pointer's press, until it's let go. The chart ignores any other pointer meanwhile.
data Gesture {
  pointer: Int,
  start: Point,
  grip: Grip,
  before: Before,
  picked: Place?,
  has_moved: Bool = false,
}

var gesture: Gesture? = none

// The night sky covers the chart, which then may not hear that the pointer was let go.
task end_covered_gesture {
  run while session.watching is not none

  @gesture = none
}

pub fn begin(event: PointerEvent) {
  if event.button != 0 or is_second_finger(browser.event_of(event.handle)) { return }
  if @gesture is not none and not is_holding(event) { return }
  before = Before {
    turn: session.shown_turn,
    plan: session.plan,
    selected: session.selected,
    hint: session.hint,
  }

  grip = take_hold(event)
  @gesture = Gesture {
    pointer: event.id,
    start: in_window(event),
    grip,
    before,
    picked: session.selected,
  }
}

fn take_hold(event: PointerEvent) -> Grip {
  match handle_under(event) {
    some(:clump(place)) => {
      session.select(place)
      :clump(on_chart(event))
    }
    some(:arrow(direction)) => {
      session.aim(direction)
      nudge = session.nudge else panic("only a legal nudge has an arrow")
      :clump(handles.drag_origin(on_chart(event), nudge))
    }
    none => :empty_chart
  }
}

pub fn drag(event: PointerEvent) {
  if is_holding(event) and edit @gesture is some(held) {
    if held.start.distance_to(in_window(event)) > tap_reach { held.has_moved = true }
    if held.is_current() and held.grip is :clump(from) {
      session.aim(handles.drag_direction(from, on_chart(event)))
    }
  }
}

pub fn let_go(event: PointerEvent) {
  if not is_holding(event) { return }
  held = @gesture.take() else return
  if held.is_current() and held.grip is :empty_chart and not held.has_moved { session.select(none) }
}

pub fn interrupt(event: PointerEvent) {
  if is_holding(event) { take_back() }
}

// A second finger may be anywhere on the page. One that only rests doesn't disturb a drag that's
// under way.
pub fn watch_for_pinches() {
  window.on_pointerdown(
    event => if is_second_finger(event) and @gesture?.has_moved == false { take_back() },
    capture: true,
  )
  window.on_pointermove(event => if is_second_finger(event) { take_back() }, capture: true)
}

fn take_back() {
  held = @gesture.take() else return
  if held.is_current() {
    session.restore(held.before.plan, held.before.selected, held.before.hint)
  }
}

// A key may have picked another clump, or shown another month, since the gesture began.
fn Gesture.is_current(self) -> Bool {
  session.game == @before.plan.game
    and session.shown_turn == @before.turn
    and session.selected == @picked
}

fn is_holding(event: PointerEvent) -> Bool { @gesture?.pointer == event.id }

fn is_second_finger(event: Event?) -> Bool {
  event?.as<browser.PointerEvent>()?.is_primary == false
}

pub fn handle_under(event: PointerEvent) -> Handle? {
  handles.nearest(session.sky, session.selected, on_chart(event))
}

fn on_chart(event: PointerEvent) -> Point {
  Point { x: event.x, y: event.y } * (chart.size / event.width)
}

fn in_window(event: PointerEvent) -> Point { Point { x: event.client_x, y: event.client_y } }
