import browser
import ../picture/orrery
import ../session

pub view Board() {
  <canvas
    id="chart"
    role="img"
    aria-label="A chart of the solar system"
    on.mount={await animate(element)}
  ></canvas>
}

fn animate(canvas: HTMLCanvasElement) {
  pen = canvas.get_context("2d") else return
  loop {
    now = await Window.next_frame()
    orrery.paint(pen, session.sky, now / 1000.0)
  }
}
