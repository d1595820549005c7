// Finds a time of day in a line, such as 09:02, 9:02:11 PM or 09:02:11.5+01:00.
import ../rules/pauses { hour, minute }
import ./marks { spaces }

const digits = ascii_set("0123456789")
const digits_and_colons = ascii_set("0123456789:")

// No zone is further than this from UTC.
const widest_offset = 14 * hour

// Each has its hours ahead of UTC. CST is taken to be America's, and BST Britain's.
const named_zones: List<(Text, Int)> = [
  ("Z", 0), (" UTC", 0), (" GMT", 0), (" BST", 1), (" CET", 1), (" CEST", 2), (" EST", -5),
  (" EDT", -4), (" CST", -6), (" CDT", -5), (" MST", -7), (" MDT", -6), (" PST", -8), (" PDT", -7),
]

// What may follow the A of AM, or the P of PM.
const half_of_day_endings: List<Text> = ["m", ".m.", ".m", ". m."]

// Both numbers are in seconds. The offset is the time zone's, if one was written.
pub data ClockTime {
  since_midnight: Int,
  offset: Int?,
  has_half_of_day: Bool,
  has_seconds: Bool,
  has_fraction: Bool,
  has_zone_name: Bool,
}

// Whether a twelve-hour clock could show this in either half of the day.
pub fn ClockTime.is_ambiguous(self) -> Bool {
  not @has_half_of_day and hour <= @since_midnight < 13 * hour
}

pub data Found { before: Str, time: ClockTime, after: Str }

// Returns the line's first time, with the text on either side of it.
pub fn find_time(line: Str) -> Found? {
  for start in 0..line.size {
    is_mid_number = start > 0 and digits_and_colons.has(line[start - 1])
    if is_mid_number or not line[start].is_digit() { continue }
    var rest = line[start..]
    if take_time(edit rest, line[..start].ends_with("T")) is some(time) {
      return Found { before: line[..start], time, after: rest }
    }
  }

  none
}

// This also finds a time that isn't read because of what follows it, as in "9:02 pm-bot".
pub fn mentions_time(line: Str) -> Bool {
  var end = 0
  while line[end..].bytes.find_in(digits) is some(distance) {
    start = end + distance
    end = line.bytes.skip(start, digits_and_colons)
    if find_time(line[start..end]) is not none { return true }
  }

  false
}

fn take_time(edit rest: Str, is_iso: Bool) -> ClockTime? {
  written_hours = try take_number(edit rest, 1, 2)
  minutes = try take_sixtieths(edit rest)
  seconds = take_sixtieths(edit rest)
  size_with_fraction = rest.size
  if seconds is not none { rest = try after_fraction(rest) }
  has_fraction = rest.size < size_with_fraction

  // "9:00-10:00" is a meeting, though "T09:00-10:00" and "9:00:00-10:00" are in Hawaii.
  if seconds is none and not is_iso and has_digit_after(rest, "-") { return none }
  size = rest.size
  hours = try take_half_of_day(edit rest, written_hours)
  has_half_of_day = rest.size < size
  has_name = named_zones.any(((name, _)) => rest.starts_with(name))
  offset = take_zone(edit rest)
  if minutes >= 60 or (seconds else 0) >= 60 { return none }
  since_midnight = hours * hour + minutes * minute + (seconds else 0)
  ClockTime {
    since_midnight,
    offset,
    has_half_of_day,
    has_seconds: seconds is not none,
    has_fraction,
    has_zone_name: has_name and offset is not none,
  }
}

fn take_number(edit rest: Str, fewest_digits: Int, most_digits: Int) -> Int? {
  end = rest.bytes.skip(0, digits)
  if not (fewest_digits <= end <= most_digits) { return none }
  number = rest[..end].to_int()
  rest = rest[end..]
  number
}

fn take_sixtieths(edit rest: Str) -> Int? {
  var ahead = try rest.strip_prefix(":")
  number = try take_number(edit ahead, 2, 2)
  rest = ahead
  number
}

fn has_digit_after(text: Str, prefix: Str) -> Bool {
  text.starts_with(prefix) and text.get(prefix.size) is some('0'..='9')
}

// A mark such as PM or Z has to stand alone, since "Amy", "pm_bot" and "Zoe" begin with one too.
fn is_end_of_mark(rest: Str) -> Bool {
  rest.get(0) is not some('a'..='z' | 'A'..='Z' | '0'..='9' | '_' | 128..=255)
}

// Returns none for ",555 0100", which could begin with milliseconds or be a phone number.
fn after_fraction(text: Str) -> Str? {
  if not has_digit_after(text, ".") and not has_digit_after(text, ",") { return text }
  end = text.bytes.skip(1, digits)
  after = text[end..]
  if text[0] == '.' { return after }

  // After a comma, a number that fills its cell is the sender, as in "9:02:11,101,hello".
  fills_cell = after.get(0) is none | some(',' | ':')
  if end != ",250".size or fills_cell or not is_end_of_mark(after.trim_prefix("Z")) { return text }
  if [" ", "-", "."].any(gap => has_digit_after(after, gap)) { none } else { after }
}

// Reads a zone such as Z, +01:00, " -0500", " EST" or " GMT+1".
fn take_zone(edit rest: Str) -> Int? {
  named = named_zones.first_where(((name, _)) => rest.starts_with(name))
  var ahead = if named is some((name, _)) { rest[name.size..] } else { rest.trim_prefix(" ") }
  size = ahead.size
  offset = take_offset(edit ahead)
  if named is none {
    // After a space, "+1 555 0100" and "+1300 555 010" are phone numbers.
    could_be_phone =
      size - ahead.size < "+0100".size or rest.starts_with(" +1") and has_digit_after(ahead, " ")
    if offset is none or rest.starts_with(" ") and could_be_phone { return none }
  }

  if not is_end_of_mark(ahead) { return none }
  rest = ahead
  offset else (named.map(((_, hours)) => hours * hour) else 0)
}

pub fn begins_with_zone(text: Str) -> Bool {
  var rest = text
  take_zone(edit rest) is not none
}

fn take_offset(edit rest: Str) -> Int? {
  sign = if rest.starts_with("+") { 1 } else if rest.starts_with("-") { -1 } else { return none }
  var ahead = rest[1..]
  size = try take_offset_size(edit ahead)
  if size > widest_offset { return none }
  rest = ahead
  sign * size
}

fn take_offset_size(edit rest: Str) -> Int? {
  if take_number(edit rest, 4, 4) is some(both) { return both / 100 * hour + both % 100 * minute }
  hours = try take_number(edit rest, 1, 2)
  hours * hour + (take_sixtieths(edit rest) else 0) * minute
}

// Reads any AM or PM, and returns the hour on a 24-hour clock.
fn take_half_of_day(edit rest: Str, hours: Int) -> Int? {
  if hours >= 24 { return none }
  ahead = rest.trim_start_chars(spaces)
  added = match ahead.get(0) {
    some('a' | 'A') => 0
    some('p' | 'P') => 12
    else => return hours
  }

  // In "9:02 P. M. Jones", these are initials.
  tail = ahead[1..]
  if tail.starts_with(". M.") { return hours }
  for ending in half_of_day_endings {
    if not tail.first_bytes(ending.size).equals_no_case_ascii(ending) { continue }
    after = tail[ending.size..]
    if not is_end_of_mark(after) { continue }

    // "9:02 pm-bot" and "9:02 Am Lee" could be read either way, so they aren't read at all.
    is_joined = after.get(0) is some('-' | '.' | '@') and not is_end_of_mark(after[1..])
    if is_joined or ahead.starts_with("Am") and not after.is_blank() { return none }
    rest = after
    return if hours > 12 { hours } else { hours % 12 + added }
  }

  hours
}
