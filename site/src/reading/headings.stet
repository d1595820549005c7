// Reads a line that begins a day, such as "--- Monday, 4 January ---" or "Today".
import time { Date }
import unicode
import ./dates { WrittenDate, take_last_date, take_weekday }
import ./senders { has_letter, padding }

// Monday is 1.
pub data Heading { date: WrittenDate, weekday: Int? = none }

pub fn read_heading(line: Str) -> Heading? {
  words = unicode.trim_where(line, is_decoration)
  if words is "Today" | "Yesterday" | "TODAY" | "YESTERDAY" { return Heading { date: :incomplete } }
  var rest = words.trim_prefix("Day changed")
  last_weekday = take_weekday(edit rest, :incomplete)
  if last_weekday is not none and rest.is_blank() and words[0] is 'A'..='Z' {
    return Heading { date: :incomplete, weekday: last_weekday }
  }

  date = try take_last_date(edit rest)
  weekday = if last_weekday is none { take_weekday(edit rest, :incomplete) } else { last_weekday }

  // A line such as "3.5" or "1/2" is likelier to be something that was said.
  if not date.has_year() and not has_letter(line) { return none }
  if rest.is_blank() { Heading { date, weekday } } else { none }
}

fn is_decoration(mark: Char) -> Bool {
  mark is '=' | '*' | '#' | '_' | '─' | '━' or u8.of(Int(mark)) is some(byte) and padding.has(byte)
}

// How many days on a later heading is, if the two say enough to tell without their years.
pub fn Heading.days_until(self, later: Heading) -> Int? {
  by_weekday = weekdays_until(self, later)

  // These have a leap day in the same year, in the next or in neither, which weekdays can settle.
  by_date = [2026, 2027, 2028].filter_map(year => dates_until(@date, later.date, year))
  by_date.first_where(days => days % 7 == by_weekday)
    else by_date.min()
    else by_weekday.map(days => if days == 0 { 7 } else { days })
}

fn weekdays_until(earlier: Heading, later: Heading) -> Int? {
  ((try later.weekday) - (try earlier.weekday)).floor_mod(7)
}

fn dates_until(earlier: WrittenDate, later: WrittenDate, year: Int) -> Int? {
  start = try day_in(year, earlier)
  ends = [year, year + 1].filter_map(next => day_in(next, later))
  (try ends.first_where(end => end >= start)) - start
}

fn day_in(year: Int, date: WrittenDate) -> Int? {
  :yearless(month, day) = date else return none
  Int((try Date.of(year, month, day)).day_number())
}
