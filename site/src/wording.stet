// Puts times, dates and lengths of time into words.
import time { Date, DayNumber }
import ./reading/dates { weekday_names }
import ./rules/pauses { day, hour, minute }

// Nothing is rounded off, so a pause never seems to be on the wrong side of the cutoff.
pub fn span(seconds: Int) -> Text {
  parts = [
    (seconds / day, "d"),
    (seconds % day / hour, "h"),
    (seconds % hour / minute, "min"),
    (seconds % minute, "s"),
  ]
  shown = parts.filter(((count, _)) => count > 0).map(((count, unit)) => "{count} {unit}")
  if shown.is_empty() { "0 s" } else { shown.join(" ") }
}

pub fn clock(at: Int) -> Text {
  "{(at.floor_mod(day) / hour).zero_pad(2)}:{(at.floor_mod(hour) / minute).zero_pad(2)}"
}

fn date_of(at: Int, has_dates: Bool) -> Date? {
  if has_dates { Date.from_day_number(try DayNumber.of(at.floor_div(day))) } else { none }
}

pub fn day_name(at: Int, has_dates: Bool) -> Text {
  date = date_of(at, has_dates) else return "Day {at.floor_div(day) + 1}"
  "{weekday_names[date.weekday() - 1][..3]} {date.day} {time.month_names[date.month - 1][..3]}"
}

pub fn week_name(start: Int, has_dates: Bool) -> Text {
  end = start + 6 * day
  year = date_of(end, has_dates).map(date => " {date.year}") else ""
  "{day_name(start, has_dates)} to {day_name(end, has_dates)}{year}"
}

pub fn moment(at: Int, has_dates: Bool) -> Text { "{day_name(at, has_dates)}, {clock(at)}" }

pub fn listed(names: [Text]) -> Text {
  if names.size > 3 { return "{names[0]}, {names[1]} and {names.size - 2} others" }
  listed_in_full(names)
}

pub fn listed_in_full(names: [Text]) -> Text {
  if names.size <= 1 { return names.join("") }
  "{names[..names.size - 1].join(", ")} and {names[names.size - 1]}"
}
