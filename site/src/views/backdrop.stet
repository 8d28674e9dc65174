// The stars behind the whole page.
import browser
import ../frames { paint_at_each_size }
import ../picture/brush { Pen }
import ../picture/stars

const height = 700.0

pub view Backdrop() {
  <canvas aria-hidden="true" on.mount={await paint_at_each_size(element, paint)}></canvas>
}

fn paint(pen: Pen) {
  width = brush.prepare(pen, height)
  stars.paint_milky_way(pen, width, 0.45)
  stars.paint_stars(pen, width, height)
}
