// Where the replay has got to, whether it's running, and which view of the sky is showing.
import ./rules/playhead { cast_at, hold_at, spot_at, start_of }
import ./station

pub const speeds: List<Int> = [1, 3, 10]

pub table Vantage | label: Str {
  office          | "Replay"
  calendar        | "Calendar"
  groups          | "By kind"
}

pub var vantage = Vantage.office
pub var position: Size = 0
pub var speed = 1
pub var is_calm = Window.matches_media("(prefers-reduced-motion: reduce)")
pub var is_playing = not Window.matches_media("(prefers-reduced-motion: reduce)")

// How many seconds the replay has spent on the current message.
pub var age = 0.0

pub live last_position = station.heard_count - 1
pub live spot = spot_at(station.weather.storms, @position) else panic("the replay left the chat")
pub live storm = station.weather.storms[@spot.storm]
pub live message = @storm.messages[@spot.step]

// A chart shows a storm as a whole, so the office below it shows how that storm ended.
pub live cast =
  cast_at(@storm, if @vantage == :office { @spot.step } else { @storm.messages.size - 1 })

task run {
  run while @is_playing

  var last_frame = await Window.next_frame()
  loop {
    now = await Window.next_frame()

    // A hidden tab gets no frames, so a long gap counts as a short one.
    advance(min(now - last_frame, 250.0) / 1000.0 * F64(@speed))
    last_frame = now
  }
}

fn advance(seconds: F64) {
  @age += seconds
  while @is_playing and @age >= hold_at(@storm, @spot.step) {
    if @position == @last_position {
      @is_playing = false
    } else {
      @age -= hold_at(@storm, @spot.step)
      @position += 1
    }
  }
}

pub fn play_or_pause() {
  if @vantage != :office {
    watch_storm(@spot.storm)
  } else if not @is_playing and @position == @last_position {
    watch_storm(0)
  } else {
    @is_playing = not @is_playing
  }
}

// Call this before changing the chat, since the new one may be shorter.
pub fn start_over() {
  move_to(0)
  @vantage = :office
  @is_playing = not @is_calm
}

pub fn watch_storm(index: Int) {
  go_to_storm(index)
  @vantage = :office
  @is_playing = true
}

pub fn look_at(vantage: Vantage) {
  @vantage = vantage
  if vantage != :office { @is_playing = false }
}

pub fn set_speed(speed: Int) { @speed = speed }

pub fn scrub_to(position: Int) {
  @is_playing = false
  move_to(position)
}

pub fn go_to_storm(index: Int) {
  if 0 <= index < station.weather.storms.size { move_to(start_of(station.weather.storms, index)) }
}

fn move_to(position: Int) {
  @position = position.clamp(0, @last_position)
  @age = 0.0
}
