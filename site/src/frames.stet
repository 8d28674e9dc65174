// When the canvases are painted.
import browser
import ./picture/brush { Pen }

pub fn prefers_stillness() -> Bool { Window.matches_media("(prefers-reduced-motion: reduce)") }

// `paint` is given the time in seconds, which stands still for someone who asks for less motion.
pub fn paint_each_frame(canvas: HTMLCanvasElement, paint: fn(Pen, F64)) {
  pen = canvas.get_context("2d") else return
  loop {
    now = await Window.next_frame()
    paint(pen, if prefers_stillness() { 0.0 } else { now / 1000.0 })
  }
}

pub fn paint_at_each_size(canvas: HTMLCanvasElement, paint: fn(Pen)) {
  pen = canvas.get_context("2d") else return
  loop {
    _ = await Window.next_frame()
    paint(pen)
    await Window.wait_for(["resize"])
  }
}
