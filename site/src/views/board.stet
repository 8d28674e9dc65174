// The chart, where a clump is nudged by dragging it, or by pressing it and then one of its arrows.
import browser
import ../frames { paint_each_frame }
import ../picture/brush { Pen }
import ../picture/chart
import ../picture/handles { Handle }
import ../picture/orrery { Scene }
import ../picture/point { Point }
import ../presses
import ../rules/tracks { Direction, Place }
import ../session

data Drag { pointer: Int, turn: Int, clump: Place, from: Point }

var drag: Drag? = none
var is_over_handle = false

live scene = Scene {
  puzzle: session.game.puzzle,
  turn: session.shown_turn,
  sky: session.sky,
  selected: session.selected,
  nudge: session.nudge,
  motion: session.motion,
}

// The night sky covers the chart, which then may not hear that the pointer was let go.
task end_covered_drag {
  run while session.watching is not none

  @drag = none
}

pub view Board() {
  <canvas
    id="chart"
    role="img"
    aria-label="A chart of the solar system in {session.sky.month.title}"
    class.pressable={@is_over_handle and session.can_plan}
    on.mount={await paint_each_frame(element, (pen, seconds) => paint(pen, seconds))}
    on.pointerdown={press(event)}
    on.pointermove={follow(event)}
    on.pointerup={if @drag?.pointer == event.id { @drag = none }}
    on.pointercancel={cancel_drag(event)}
  ></canvas>
}

fn paint(pen: Pen, seconds: F64) {
  if session.watching is none { orrery.paint(pen, @scene, seconds) }
}

fn on_chart(event: PointerEvent) -> Point {
  Point { x: event.x, y: event.y } * (chart.size / event.width)
}

fn handle_under(event: PointerEvent) -> Handle? {
  handles.nearest(session.sky, session.selected, on_chart(event))
}

fn press(event: PointerEvent) {
  is_second_finger = @drag is some(held) and held.pointer != event.id
  if event.button != 0 or is_second_finger { return }
  handle = handle_under(event)
  match handle {
    some(:clump(place)) => {
      session.select(place)
      @drag = Drag {
        pointer: event.id,
        turn: session.shown_turn,
        clump: place,
        from: on_chart(event),
      }
    }
    some(:arrow(direction)) => {
      session.aim(direction)
      nudge = session.nudge else panic("only a legal nudge has an arrow")
      @drag = Drag {
        pointer: event.id,
        turn: session.shown_turn,
        clump: nudge.from,
        from: handles.drag_origin(on_chart(event), nudge),
      }
    }
    none => session.select(none)
  }

  // Picking a clump brings up its arrows, and one of them may be nearer than it is.
  if handle_under(event) != handle { presses.note_new_meaning() }
}

fn follow(event: PointerEvent) {
  @is_over_handle = handle_under(event) is not none
  if @drag is some(held) and held.pointer == event.id {
    held.aim(handles.drag_direction(held.from, on_chart(event)))
  }
}

fn cancel_drag(event: PointerEvent) {
  if @drag is some(held) and held.pointer == event.id {
    held.aim(none)
    @drag = none
  }
}

// A key may have picked another clump, or shown another month, since the drag began.
fn Drag.aim(self, direction: Direction?) {
  if session.shown_turn == @turn and session.selected == @clump { session.aim(direction) }
}
