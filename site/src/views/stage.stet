// The canvas, and the loop that keeps it painted.
import browser
import ../paint/frame { paint_frame }
import ../paint/pen { Pen }
import ../replay
import ../scene/geometry { Area, Point }
import ../scenery
import ../wording
import ../station

// Everything on the canvas has come to rest by this many seconds after a change.
const settling_seconds = 4.0

var pointer: Point? = none
var still_seconds = 0.0

live hovered = if @pointer is some(point) { scenery.storm_under(point) } else { none }

live description = match replay.vantage {
  :office => "Storms over a little office"
  :calendar =>
    "A week's calendar with {(scenery.week.end - scenery.week.first).with_noun("storm", "storms")}"
  :groups => "Clouds in groups: {wording.listed(scenery.groups.map(group => group.title()))}"
}

task wake {
  restart on station.edition,
    station.muted,
    station.weather.cutoff,
    replay.position,
    replay.vantage,
    scenery.canvas,
    @hovered

  @still_seconds = 0.0
}

fn pick(event: PointerEvent) {
  index = scenery.storm_under(Point { x: event.x, y: event.y }) else return
  replay.go_to_storm(index)
}

// To a keyboard or a screen reader, the canvas is a slider that moves from storm to storm.
pub view Stage() {
  <canvas
    role="slider"
    tabindex="0"
    aria-label={@description}
    aria-valuemin="1"
    aria-valuemax={scenery.clouds.size}
    aria-valuenow={replay.spot.storm + 1}
    on.keydown.left.prevent={replay.go_to_storm(replay.spot.storm - 1)}
    on.keydown.right.prevent={replay.go_to_storm(replay.spot.storm + 1)}
    class.pickable={@hovered is not none}
    on.pointermove={@pointer = Point { x: event.x, y: event.y }}
    on.pointerleave={@pointer = none}
    on.click={pick(event)}
    on.mount={await animate(element)}
  ></canvas>
}

fn animate(element: HTMLCanvasElement) {
  pen = element.get_context("2d") else return
  var last_frame = await Window.next_frame()
  loop {
    now = await Window.next_frame()
    scenery.resize(size_of(element))

    // A still picture is painted only once a second, in case the browser has wiped it.
    if not replay.is_playing and @still_seconds > settling_seconds and now - last_frame < 1000.0 {
      continue
    }

    seconds = min(now - last_frame, 250.0) / 1000.0
    last_frame = now
    @still_seconds = if replay.is_playing { 0.0 } else { @still_seconds + seconds }
    scenery.advance(seconds)
    fit(element, pen, scenery.canvas)
    paint_frame(pen, @hovered)
  }
}

fn size_of(element: HTMLCanvasElement) -> Area {
  Area { width: F64(max(element.client_width, 240)), height: F64(max(element.client_height, 400)) }
}

// Gives the canvas a pixel for each of the screen's, and has the pen measure in CSS pixels.
fn fit(element: HTMLCanvasElement, pen: Pen, size: Area) {
  ratio = window.device_pixel_ratio
  width = (size.width * ratio).to_int_clamped(1, 16_384)
  height = (size.height * ratio).to_int_clamped(1, 16_384)
  if element.width != width { element.width = width }
  if element.height != height { element.height = height }
  pen.set_transform(ratio, 0, 0, ratio, 0, 0)
}
