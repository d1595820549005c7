// Works out when a line that has no date was sent.
import ../rules/pauses { day, minute }

// A line can be this much earlier than the one above it, and still be on the same day.
const most_lateness = 10 * minute

// What a line goes by: the start of the day that it's under, or the message above it on that day.
pub type Above = midnight(Int) | message(Int)

// The clock is the line's time of day, in seconds.
pub fn time_below(above: Above, clock: Int) -> Int {
  match above {
    :midnight(start) => next_time(clock, start)
    :message(last) => next_time(clock, max(last - most_lateness, last - last.floor_mod(day)))
  }
}

fn next_time(clock: Int, earliest: Int) -> Int { earliest + (clock - earliest).floor_mod(day) }
