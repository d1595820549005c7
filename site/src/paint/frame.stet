// Paints one whole frame, from back to front.
import browser
import ../replay
import ../rules/playhead { bolt_at }
import ../scene/geometry { Point }
import ../scenery
import ../station
import ./charts { paint_calendar, paint_groups, paint_highlight }
import ./clouds { paint_cloud }
import ./lightning { paint_afterglow, paint_bolt }
import ./office { paint_office }
import ./pen { Pen }
import ./rain { paint_rain }
import ./sky { paint_sky, paint_sun_or_moon, paint_town }

const most_afterglows = 40

pub fn paint_frame(pen: Pen, hovered: Int?) {
  paint_sky(pen, scenery.canvas, scenery.light)
  match replay.vantage {
    :office => paint_sun_or_moon(pen, scenery.canvas, scenery.sun_hours.floor_mod(24.0))
    :calendar => paint_calendar(pen, scenery.calendar, station.chat.has_dates)
    :groups => paint_groups(pen, scenery.groups)
  }

  paint_town(pen, scenery.canvas, scenery.light, scenery.office.walls.height * 1.3)
  if replay.vantage == :office { paint_downpour(pen) }
  for index, pose in scenery.poses {
    // A cloud that's fading out may belong to a storm that no longer exists.
    if scenery.clouds.get(index) is some(cloud) { paint_cloud(pen, cloud, pose) }
  }

  paint_office(pen, scenery.office, replay.cast)
  if replay.vantage == :office {
    paint_lightning(pen)
  } else {
    if hovered is some(index) { highlight(pen, index, "rgb(255 255 255 / 0.6)") }
    highlight(pen, replay.spot.storm, "#ffd25e")
  }
}

fn highlight(pen: Pen, index: Int, color: Str) {
  pose = scenery.poses.get(index) else return
  paint_highlight(pen, pose.bounds(scenery.clouds[index]), color)
}

// The rain and the lightning die away after a storm's last message.
fn storm_strength() -> F64 {
  if replay.cast.ender is not none { (2.0 - replay.age * 1.2).clamp(0.0, 1.0) } else { 1.0 }
}

fn paint_downpour(pen: Pen) {
  pose = scenery.poses.get(replay.spot.storm) else return
  cloud = scenery.clouds[replay.spot.storm]
  ground = scenery.office.walls.bottom()
  paint_rain(pen, cloud, pose, ground, scenery.rain_seconds, storm_strength())
}

fn paint_lightning(pen: Pen) {
  pose = scenery.poses.get(replay.spot.storm) else return
  step = replay.spot.step
  earlier =
    List.filled_by(min(step, most_afterglows), back => bolt_at(replay.storm, step - back - 1))
  paint_afterglow(pen, scenery.office, earlier)

  first_tower = scenery.clouds[replay.spot.storm].towers[0]
  base = Point { x: pose.x + first_tower.x * pose.scale, y: pose.y }
  brightness = max(1.0 - replay.age * 0.5, 0.6) * storm_strength()
  paint_bolt(pen, scenery.office, bolt_at(replay.storm, step), base, replay.position, brightness)
}
