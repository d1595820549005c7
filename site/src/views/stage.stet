// The canvas, and the loop that keeps it painted.
import browser
import ../paint/frame { paint_frame }
import ../paint/pen { Pen }
import ../scene/geometry { Area }
import ../scenery

pub view Stage() {
  <canvas
    role="img"
    aria-label="A storm over a little office"
    on.mount={await animate(element)}
  ></canvas>
}

fn animate(element: HTMLCanvasElement) {
  pen = element.get_context("2d") else return
  var last_frame = await Window.next_frame()
  loop {
    now = await Window.next_frame()
    fit(element, pen)
    scenery.advance(min(now - last_frame, 250.0) / 1000.0)
    last_frame = now
    paint_frame(pen)
  }
}

// Gives the canvas a pixel for each of the screen's, and has the pen measure in CSS pixels.
fn fit(element: HTMLCanvasElement, pen: Pen) {
  size = Area {
    width: F64(max(element.client_width, 240)),
    height: F64(max(element.client_height, 400)),
  }

  scenery.resize(size)

  ratio = window.device_pixel_ratio
  width = (size.width * ratio).to_int_clamped(1, 16_384)
  height = (size.height * ratio).to_int_clamped(1, 16_384)
  if element.width != width { element.width = width }
  if element.height != height { element.height = height }
  pen.set_transform(ratio, 0, 0, ratio, 0, 0)
}
