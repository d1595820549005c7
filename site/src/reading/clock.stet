// Finds a time of day in a line, such as 09:02, 9:02:11 PM or 09:02:11.5+01:00.
import ../rules/pauses { hour, minute }

const digits = ascii_set("0123456789")
const digits_and_colons = ascii_set("0123456789:")

// Both are in seconds. The offset is the time zone's, if one was written.
pub data ClockTime { since_midnight: Int, offset: Int? = none }

pub data Found { before: Str, time: ClockTime, after: Str }

// Returns the line's first time, with the text on either side of it.
pub fn find_time(line: Str) -> Found? {
  for start in 0..line.size {
    is_mid_number = start > 0 and digits_and_colons.has(line[start - 1])
    if is_mid_number or not line[start].is_digit() { continue }
    var rest = line[start..]
    if take_time(edit rest) is some(time) {
      return Found { before: line[..start], time, after: rest }
    }
  }

  none
}

fn take_time(edit rest: Str) -> ClockTime? {
  written_hours = try take_number(edit rest, 1, 2)
  minutes = try take_sixtieths(edit rest)
  seconds = take_sixtieths(edit rest)

  // Only a time with seconds can have a zone, since "9:00-10:00" is a meeting.
  offset = if seconds is not none { take_zone(edit rest) } else { none }
  hours = try take_half_of_day(edit rest, written_hours)
  if minutes >= 60 or (seconds else 0) >= 60 { return none }
  ClockTime { since_midnight: hours * hour + minutes * minute + (seconds else 0), offset }
}

fn take_number(edit rest: Str, fewest_digits: Int, most_digits: Int) -> Int? {
  end = rest.bytes.skip(0, digits)
  if not (fewest_digits <= end <= most_digits) { return none }
  number = rest[..end].to_int()
  rest = rest[end..]
  number
}

fn take_sixtieths(edit rest: Str) -> Int? {
  var ahead = try rest.strip_prefix(":")
  number = try take_number(edit ahead, 2, 2)
  rest = ahead
  number
}

// Also skips any fraction of a second.
fn take_zone(edit rest: Str) -> Int? {
  if rest.starts_with(".") { rest = rest[rest.bytes.skip(1, digits)..] }
  if rest.starts_with("Z") {
    rest = rest[1..]
    return 0
  }

  sign = if rest.starts_with("+") { 1 } else if rest.starts_with("-") { -1 } else { return none }
  var ahead = rest[1..]
  size = try take_offset_size(edit ahead)
  rest = ahead
  sign * size
}

fn take_offset_size(edit rest: Str) -> Int? {
  if take_number(edit rest, 4, 4) is some(both) { return both / 100 * hour + both % 100 * minute }
  hours = try take_number(edit rest, 2, 2)
  hours * hour + (take_sixtieths(edit rest) else 0) * minute
}

// Reads any AM or PM, and returns the hour on a 24-hour clock.
fn take_half_of_day(edit rest: Str, hours: Int) -> Int? {
  if hours >= 24 { return none }
  ahead = rest.trim_start()
  for (mark, added) in [("am", 0), ("a.m.", 0), ("pm", 12), ("p.m.", 12)] {
    if not ahead.first_bytes(mark.size).equals_no_case_ascii(mark) { continue }

    // The mark has to stand alone, since "9:02 Amy" and "9:02 Amélie" begin with it too.
    if ahead.get(mark.size) is some('a'..='z' | 'A'..='Z' | 128..=255) { continue }
    rest = ahead[mark.size..]
    return if hours > 12 { hours } else { hours % 12 + added }
  }

  hours
}
