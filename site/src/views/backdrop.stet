// The stars behind the whole page.
import browser
import ../picture/brush
import ../picture/stars

const height = 700.0

pub view Backdrop() {
  <canvas aria-hidden="true" on.mount={await keep_painted(element)}></canvas>
}

fn keep_painted(canvas: HTMLCanvasElement) {
  pen = canvas.get_context("2d") else return
  loop {
    width = brush.prepare(pen, height)
    stars.paint_milky_way(pen, width, 0.45)
    stars.paint_stars(pen, width, height, 0.0)
    await Window.wait_for(["resize"])
  }
}
