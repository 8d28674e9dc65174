// The chart, where a clump is nudged by dragging it, or by pressing it and then one of its arrows.
import browser
import ../frames { paint_each_frame }
import ../input/gestures
import ../input/presses
import ../picture/brush { Pen }
import ../picture/orrery { Scene }
import ../session

var is_over_handle = false

live scene = Scene {
  puzzle: session.game.puzzle,
  turn: session.shown_turn,
  sky: session.sky,
  selected: session.selected,
  nudge: session.nudge,
  motion: session.motion,
}

pub view Board() {
  <canvas
    id="chart"
    role="img"
    aria-label="A chart of the solar system in {session.sky.month.title}"
    class.pressable={@is_over_handle and session.can_plan}
    on.mount={
      gestures.watch_for_pinches()
      await paint_each_frame(element, (pen, seconds) => paint(pen, seconds))
    }
    on.pointerdown={presses.on_chart(event)}
    on.pointermove={
      @is_over_handle = gestures.handle_under(event) is not none
      gestures.drag(event)
    }
    on.pointerup={gestures.let_go(event)}
    on.pointercancel={gestures.interrupt(event)}
  ></canvas>
}

fn paint(pen: Pen, seconds: F64) {
  if session.watching is none { orrery.paint(pen, @scene, seconds) }
}
