// Works out when a line that has no date was sent.
import ../rules/pauses { day, hour, minute }

// A line can be this much earlier than the one above it, and still be on the same day.
const most_lateness = 10 * minute

// A time is only moved to the other half of the day if that puts it this soon after the last.
const longest_pause_across_halves = 3 * hour

// What a line goes by: the start of the day that it's under, or the message above it on that day.
pub type Above = midnight(Int) | message(Int)

// The clock is the line's time of day, in seconds.
pub fn time_below(above: Above, clock: Int, is_twelve_hour: Bool) -> Int {
  match above {
    :midnight(start) => next_time(clock, start)
    :message(last) => {
      other_half = next_time(clock + 12 * hour, last - most_lateness)
      if is_twelve_hour and other_half - last <= longest_pause_across_halves { return other_half }
      next_time(clock, max(last - most_lateness, last - last.floor_mod(day)))
    }
  }
}

// For a line that's known to be from today, which begins at 0. It can only move to the afternoon.
pub fn time_today(above: Above, clock: Int, is_twelve_hour: Bool) -> Int {
  at = time_below(above, clock, is_twelve_hour)
  if is_twelve_hour and at == clock + 12 * hour and at < day { at } else { clock }
}

fn next_time(clock: Int, earliest: Int) -> Int { earliest + (clock - earliest).floor_mod(day) }
