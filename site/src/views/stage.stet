// The canvas, and the loop that keeps it painted.
import browser
import ../paint/frame { paint_frame }
import ../paint/pen { Pen }
import ../replay
import ../scene/geometry { Area, Point }
import ../scenery
import ../wording

var pointer: Point? = none

live hovered = if @pointer is some(point) { scenery.storm_under(point) } else { none }

live description = match replay.vantage {
  :office => "Storms over a little office"
  :calendar =>
    "A week's calendar with {(scenery.week.end - scenery.week.first).with_noun("storm", "storms")}"
  :groups => "Clouds in groups: {wording.listed(scenery.groups.map(group => group.title()))}"
}

fn pick(event: PointerEvent) {
  index = scenery.storm_under(Point { x: event.x, y: event.y }) else return
  replay.go_to_storm(index)
}

// To a keyboard or a screen reader, the canvas is a slider that moves from storm to storm.
pub view Stage() {
  <canvas
    role="slider"
    tabindex="0"
    aria-label={@description}
    aria-valuemin="1"
    aria-valuemax={scenery.clouds.size}
    aria-valuenow={replay.spot.storm + 1}
    on.keydown.left.prevent={replay.go_to_storm(replay.spot.storm - 1)}
    on.keydown.right.prevent={replay.go_to_storm(replay.spot.storm + 1)}
    class.pickable={@hovered is not none}
    on.pointermove={@pointer = Point { x: event.x, y: event.y }}
    on.pointerleave={@pointer = none}
    on.click={pick(event)}
    on.mount={await animate(element)}
  ></canvas>
}

fn animate(element: HTMLCanvasElement) {
  pen = element.get_context("2d") else return
  var last_frame = await Window.next_frame()
  loop {
    now = await Window.next_frame()
    fit(element, pen)
    scenery.advance(min(now - last_frame, 250.0) / 1000.0)
    last_frame = now
    paint_frame(pen, @hovered)
  }
}

// Gives the canvas a pixel for each of the screen's, and has the pen measure in CSS pixels.
fn fit(element: HTMLCanvasElement, pen: Pen) {
  size = Area {
    width: F64(max(element.client_width, 240)),
    height: F64(max(element.client_height, 400)),
  }

  scenery.resize(size)

  ratio = window.device_pixel_ratio
  width = (size.width * ratio).to_int_clamped(1, 16_384)
  height = (size.height * ratio).to_int_clamped(1, 16_384)
  if element.width != width { element.width = width }
  if element.height != height { element.height = height }
  pen.set_transform(ratio, 0, 0, ratio, 0, 0)
}
