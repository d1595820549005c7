// Reads a line that begins a day, such as "--- Monday, 4 January ---" or "Today".
import unicode
import ./dates { WrittenDate, near_day, take_last_date, take_weekday }
import ./marks { has_letter, padding }

// Monday is 1.
pub data Heading { date: WrittenDate, weekday: Int? = none, has_colon: Bool = false }

pub fn read_heading(line: Str) -> Heading? {
  words = unicode.trim_where(line, is_decoration)
  has_colon = unicode.split_suffix_where(line, is_decoration).1.has(':')
  if near_day(words) is some(date) { return Heading { date, has_colon } }
  var rest = words.trim_prefix("Day changed")
  last_weekday = take_weekday(edit rest, :incomplete)
  if last_weekday is some(number) and rest.is_blank() and words[0] is 'A'..='Z' {
    return Heading { date: :weekday(number), weekday: number, has_colon }
  }

  date: WrittenDate = match try take_last_date(edit rest) {
    :days_ago(_) => return none
    // "1/4" is only a date beside a time.
    :short(..) => :incomplete
    other => other
  }

  weekday = if last_weekday is none { take_weekday(edit rest, :incomplete) } else { last_weekday }

  // A line such as "3.5" or "1/2" is likelier to be something that was said.
  if not date.has_year() and not has_letter(line) { return none }
  if rest.is_blank() { Heading { date, weekday, has_colon } } else { none }
}

fn is_decoration(mark: Char) -> Bool {
  mark is '=' | '*' | '#' | '_' | '─' | '━' or u8.of(Int(mark)) is some(byte) and padding.has(byte)
}

// How many days on a later heading is, if both have weekdays.
pub fn Heading.days_until(self, later: Heading) -> Int? {
  ((try later.weekday) - (try @weekday) - 1).floor_mod(7) + 1
}
