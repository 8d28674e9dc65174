// The chart, where a clump is nudged by dragging it, or by pressing it and then one of its arrows.
import browser
import ../frames { paint_each_frame }
import ../picture/brush { Pen }
import ../picture/chart
import ../picture/handles { Handle }
import ../picture/orrery { Scene }
import ../picture/point { Point }
import ../presses
import ../rules/tracks { Place }
import ../session { Draft }

// A pointer that goes further than this many pixels isn't tapping.
const tap_reach = 10.0

// A press on the chart, until it's let go. A clump answers it at once, so `before` is kept in case
// it turns out to be half of a pinch.
data Gesture {
  pointer: Int,
  start: Point,
  before: Draft,
  picked: Place?,
  drags_from: Point?,  // This is none on empty chart.
  has_moved: Bool = false,
}

var gesture: Gesture? = none
var is_over_handle = false

live scene = Scene {
  puzzle: session.game.puzzle,
  turn: session.shown_turn,
  sky: session.sky,
  selected: session.selected,
  nudge: session.nudge,
  motion: session.motion,
}

// The night sky covers the chart, which then may not hear that the pointer was let go.
task end_covered_gesture {
  run while session.watching is not none

  @gesture = none
}

pub view Board() {
  <canvas
    id="chart"
    role="img"
    aria-label="A chart of the solar system in {session.sky.month.title}"
    class.pressable={@is_over_handle and session.can_plan}
    on.mount={
      watch_for_pinches()
      await paint_each_frame(element, (pen, seconds) => paint(pen, seconds))
    }
    on.pointerdown={press(event)}
    on.pointermove={follow(event)}
    on.pointerup={if @gesture?.pointer == event.id { let_go() }}
    on.pointercancel={if @gesture?.pointer == event.id { take_back() }}
  ></canvas>
}

fn paint(pen: Pen, seconds: F64) {
  if session.watching is none { orrery.paint(pen, @scene, seconds) }
}

fn on_chart(event: PointerEvent) -> Point {
  Point { x: event.x, y: event.y } * (chart.size / event.width)
}

fn handle_under(event: PointerEvent) -> Handle? {
  handles.nearest(session.sky, session.selected, on_chart(event))
}

fn in_window(event: PointerEvent) -> Point { Point { x: event.client_x, y: event.client_y } }

fn press(event: PointerEvent) {
  is_second_finger = browser.event_of(event.handle)?.as<browser.PointerEvent>()?.is_primary == false
  is_held = @gesture is some(held) and held.pointer != event.id
  if event.button != 0 or is_second_finger or is_held { return }
  (before, handle) = (session.draft(), handle_under(event))
  drags_from: Point? = match handle {
    some(:clump(place)) => {
      session.select(place)
      on_chart(event)
    }
    some(:arrow(direction)) => {
      session.aim(direction)
      nudge = session.nudge else panic("only a legal nudge has an arrow")
      handles.drag_origin(on_chart(event), nudge)
    }
    none => none
  }

  @gesture = Gesture {
    pointer: event.id,
    start: in_window(event),
    before,
    picked: session.selected,
    drags_from,
  }

  // Picking a clump brings up its arrows, and one of them may be nearer than it is.
  if handle_under(event) != handle { presses.note_new_meaning() }
}

fn follow(event: PointerEvent) {
  @is_over_handle = handle_under(event) is not none
  if edit @gesture is some(held) and held.pointer == event.id {
    if held.start.distance_to(in_window(event)) > tap_reach { held.has_moved = true }
    if held.is_current() and held.drags_from is some(from) {
      session.aim(handles.drag_direction(from, on_chart(event)))
    }
  }
}

fn let_go() {
  held = @gesture.take() else return
  if held.is_current() and held.drags_from is none and not held.has_moved { session.select(none) }
}

fn take_back() {
  held = @gesture.take() else return
  if held.is_current() { session.restore(held.before) }
}

// A second finger may be anywhere on the page. One that only rests doesn't disturb a drag that's
// under way.
fn watch_for_pinches() {
  window.on_pointerdown(
    event => if not event.is_primary and @gesture?.has_moved == false { take_back() },
    capture: true,
  )
  window.on_pointermove(event => if not event.is_primary { take_back() }, capture: true)
}

// A key may have picked another clump, or shown another month, since the gesture began.
fn Gesture.is_current(self) -> Bool { session.is_showing(@before) and session.selected == @picked }
