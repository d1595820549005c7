// The canvas, and the loop that keeps it painted.
import browser
import ../paint/clouds { paint_cloud }
import ../paint/office { paint_office }
import ../paint/pen { Pen }
import ../paint/sky { paint_sky, paint_sun_or_moon, paint_town }
import ../scene/cloud { Cloud }
import ../scene/geometry { Area }
import ../scene/light { light_at }
import ../scene/seating { Office }
import ../station

var canvas = Area { width: 900.0, height: 540.0 }

live office = Office(station.chat, @canvas)

pub view Stage() {
  <canvas role="img" aria-label="A little office" on.mount={await animate(element)}></canvas>
}

fn animate(element: HTMLCanvasElement) {
  pen = element.get_context("2d") else return
  loop {
    _ = await Window.next_frame()
    fit(element, pen)
    paint_sky(pen, @canvas, light_at(9.0))
    paint_sun_or_moon(pen, @canvas, 9.0)
    paint_town(pen, @canvas, light_at(9.0))
    paint_office(pen, @office)
    paint_first_clouds(pen)
  }
}

fn paint_first_clouds(pen: Pen) {
  for i, storm in station.weather.storms[..8] {
    pen.save()
    pen.translate(@canvas.width * (F64(i % 4) + 0.5) / 4.0, 160 + i / 4 * 170)
    paint_cloud(pen, Cloud(storm), F64(storm.messages.size))
    pen.restore()
  }
}

// Gives the canvas a pixel for each of the screen's, and has the pen measure in CSS pixels.
fn fit(element: HTMLCanvasElement, pen: Pen) {
  size = Area {
    width: F64(max(element.client_width, 240)),
    height: F64(max(element.client_height, 400)),
  }

  if size != @canvas { @canvas = size }
  ratio = window.device_pixel_ratio
  width = (size.width * ratio).to_int_clamped(1, 16_384)
  height = (size.height * ratio).to_int_clamped(1, 16_384)
  if element.width != width { element.width = width }
  if element.height != height { element.height = height }
  pen.set_transform(ratio, 0, 0, ratio, 0, 0)
}
