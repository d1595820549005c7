// The buttons and the slider that drive the replay.
import icons { Icon }
import ../replay
import ../scenery
import ../station
import ../wording

pub view Controls() {
  <div class="controls">
    <button
      class="icon ghost"
      aria-label="Previous storm"
      disabled={replay.spot.storm == 0}
      on.click={replay.go_to_storm(replay.spot.storm - 1)}
    >
      <Icon name={icons.skip_back}/>
    </button>
    <button class="play" on.click={replay.play_or_pause()}>
      if replay.is_playing {
        <Icon name={icons.pause}/>"Pause"
      } else {
        <Icon name={icons.play}/>"Play"
      }
    </button>
    <button
      class="icon ghost"
      aria-label="Next storm"
      disabled={replay.spot.storm == station.weather.storms.size - 1}
      on.click={replay.go_to_storm(replay.spot.storm + 1)}
    >
      <Icon name={icons.skip_forward}/>
    </button>
    <input
      type="range"
      aria-label="Message"
      min="1"
      max={replay.last_position + 1}
      value={Int(replay.position) + 1}
      on.input={replay.scrub_to(value - 1)}
    />
    <div class="segmented" role="group" aria-label="Speed">
      for speed in replay.speeds {
        <button aria-pressed={speed == replay.speed} on.click={replay.set_speed(speed)}>
          "{speed}×"
        </button>
      }
    </div>
  </div>
}

pub view Ticker() {
  <p class="ticker">
    "{wording.moment(replay.message.at, station.chat.has_dates)} · "
    <b>{station.chat.people[replay.message.sender]}</b>
  </p>
}

// The calendar shows the current storm's week, so turning its page picks a storm on the new one.
pub view WeekPicker() {
  live week = scenery.week

  <div class="ticker weeks">
    <button
      class="icon ghost small"
      aria-label="Earlier week"
      disabled={@week.first == 0}
      on.click={replay.go_to_storm(@week.first - 1)}
    >
      <Icon name={icons.chevron_left}/>
    </button>
    <span>{wording.week_name(@week.start, station.chat.has_dates)}</span>
    <button
      class="icon ghost small"
      aria-label="Later week"
      disabled={@week.end == station.weather.storms.size}
      on.click={replay.go_to_storm(@week.end)}
    >
      <Icon name={icons.chevron_right}/>
    </button>
  </div>
}
