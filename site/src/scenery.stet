// What's on the canvas: its size, how things are laid out on it, and how far they've moved so far.
import ./replay
import ./rules/kinds { Kind, storms_of_kind }
import ./rules/pauses { hour }
import ./scene/calendar { Calendar, week_of }
import ./scene/cloud { Cloud }
import ./scene/geometry { Area, Point, blend }
import ./scene/groups { arrange_groups, group_of }
import ./scene/light { light_at, studio }
import ./scene/parade { arrange_parade }
import ./scene/poses { Pose, drift, storm_at }
import ./scene/seating { Office }
import ./station

pub var canvas = Area { width: 900.0, height: 540.0 }
pub var poses = Map<Int, Pose>()
pub var light = light_at(9.0)

// The time that the sun shows, in hours since 1970. It chases the replay, so nights sweep past.
pub var sun_hours = 9.0
pub var rain_seconds = 0.0

pub live office = Office(station.chat, station.remaining, @canvas)
pub live clouds = station.weather.storms.map(storm => Cloud(storm))

live sky = Area { width: @canvas.width, height: @office.rod(0).y - 10.0 }
pub live week = week_of(station.weather.storms, replay.spot.storm, station.chat.has_dates)
pub live calendar = Calendar(@week, @sky)

pub live groups = Kind.all.map(kind => {
  group_of(kind, storms_of_kind(station.weather.storms, kind), @clouds, @sky)
})

live targets = match replay.vantage {
  :office => arrange_parade(@clouds, replay.spot, @sky)
  :calendar => @calendar.arrange(station.weather.storms, @clouds)
  :groups => arrange_groups(@groups, @clouds)
}

pub fn storm_under(point: Point) -> Int? { storm_at(@targets, @clouds, point) }

pub fn resize(size: Area) {
  if size != @canvas { @canvas = size }
}

pub fn advance(seconds: F64) {
  @poses = drift(@poses, @targets, share_after(seconds * 4.0))
  if replay.is_playing and not replay.is_calm { @rain_seconds += seconds }

  // However many days have passed, the sun goes round at most once.
  hours = F64(replay.message.at) / F64(hour)
  @sun_hours += ((hours - @sun_hours) / 24.0).trunc() * 24.0
  @sun_hours = blend(@sun_hours, hours, share_after(seconds * 2.5))
  outdoors = light_at(@sun_hours.floor_mod(24.0)).under_storm(@clouds[replay.spot.storm].fury)
  wanted = if replay.vantage == :office { outdoors } else { studio }
  @light = @light.toward(wanted, share_after(seconds * 3.0))
}

// How much of what's left of a move is made in one frame.
fn share_after(effort: F64) -> F64 {
  if replay.is_calm { 1.0 } else { 1.0 - (-effort).exp() }
}
