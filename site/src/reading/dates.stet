// Reads the date that comes just before or after a time, or that stands on a line by itself.
import time { Date }
import ./marks { spaces, word_breaks }

// How to read a date such as 4/1/27 or 4/1.
pub type DateOrder = day_first | month_first

pub type WrittenDate =
  | plain(year: Int, month: Int, day: Int)
  | year_last(first: Int, second: Int, year: Int)
  | yearless(month: Int, day: Int)
  | short(first: Int, second: Int)
  // Today is 0.
  | days_ago(Int)
  // A weekday alone. Monday is 1.
  | weekday(Int)
  | incomplete

pub const weekday_names: List<Text> = [
  "Monday", "Tuesday", "Wednesday", "Thursday", "Friday", "Saturday", "Sunday",
]

const leap_year = 2000
const most_words_in_date = 4

pub fn WrittenDate.resolve(self, order: DateOrder) -> Date? {
  match self {
    :plain(year, month, day) => Date.of(year, month, day)
    :year_last(day, month, year) if order == :day_first => Date.of(year, month, day)
    :year_last(month, day, year) => Date.of(year, month, day)
    else => none
  }
}

pub fn WrittenDate.has_year(self) -> Bool { self is :plain(..) | :year_last(..) }

pub fn WrittenDate.needs_order(self) -> Bool { self is :year_last(..) | :short(..) }

pub fn WrittenDate.is_real(self) -> Bool { DateOrder.all.any(order => @resolve(order) is not none) }

// Puts a date that has no year in one that has every day.
pub fn WrittenDate.in_leap_year(self, order: DateOrder) -> Date? {
  match self {
    :short(day, month) if order == :day_first => Date.of(leap_year, month, day)
    :short(month, day) | :yearless(month, day) => Date.of(leap_year, month, day)
    else => none
  }
}

// Whether there's such a day, whenever the chat was copied.
pub fn WrittenDate.exists(self, order: DateOrder) -> Bool {
  self is :days_ago(_) | :weekday(_) or (@resolve(order) else @in_leap_year(order)) is not none
}

pub fn WrittenDate.could_exist(self) -> Bool { DateOrder.all.any(order => @exists(order)) }

// In lower case, these are likelier to be part of a sentence.
pub table near_day(word: Str) -> WrittenDate? {
  "Today" or "TODAY"         => :days_ago(0)
  "Yesterday" or "YESTERDAY" => :days_ago(1)
  else                       => none
}

// If the text ends with a date, this removes that.
pub fn take_last_date(edit text: Str) -> WrittenDate? {
  var rest = text.trim_end().trim_suffix(" at").trim_suffix(" -")
  last = take_last_word(edit rest)
  date =
    near_day(last) else joined_date(last.trim_suffix("T")) else try take_named_date(edit rest, last)
  text = rest
  date
}

// If the text begins with a real date, as in ", 4/1/27] Ann", this removes that and its weekday.
pub fn take_first_date(edit text: Str) -> WrittenDate? {
  var end = 0, is_after_number = false, found: (WrittenDate, Int)? = none
  for _ in 0..most_words_in_date {
    start = text.bytes.skip(end, word_breaks)
    word = text[start..].cut_in(word_breaks).0.trim_suffix(":")
    end = start + word.size
    is_number = word.get(0) is some('0'..='9')
    could_end_date = is_number or is_after_number or near_day(word) is not none
    is_after_number = is_number
    if not could_end_date { continue }
    var lead = text[..end]
    date = take_last_date(edit lead) else continue
    _ = take_weekday(edit lead, date)
    if lead.trim_chars(word_breaks).is_empty() { found = (date, end) }

    // "Jan 4" may still have its year to come.
    if found is some((whole, _)) and whole.has_year() { break }
  }

  (first, size) = try found
  if not first.could_exist() { return none }
  text = text[size..]
  first
}

// If the text after a time begins with a year, and the date has none, this moves it to the date.
pub fn take_late_year(edit text: Str, date: WrittenDate) -> WrittenDate? {
  (digits, rest) = try year_at_start(text)
  if digits.size != 4 { return none }
  year = try digits.parse_digits(10)
  whole: WrittenDate = match date {
    :yearless(month, day) => :plain(year, month, day)
    :short(first, second) => :year_last(first, second, year)
    else => return none
  }

  text = rest
  whole
}

// Returns the two or four digits that follow a space or ", ", and the text after them.
pub fn year_at_start(text: Str) -> (Str, Str)? {
  words = (try text.trim_prefix(",").strip_prefix(" ")).trim_start_chars(spaces)
  digits = words.cut_in(word_breaks).0.cut_in(ascii_set(":-")).0
  rest = words[digits.size..]
  is_mid_number = rest.get(0) is some(':' | '-') and rest.get(1) is some('0'..='9')
  if is_mid_number or digits.size is not 2 | 4 or digits.parse_digits(10) is none { return none }

  // ", 5501", " 5501: hello" and " 0770 090 0123" are senders.
  could_be_sender = text.starts_with(",")
    or rest.starts_with(":") and digits.size == 4
    or rest.trim_prefix(" ").get(0) is some('0'..='9')
  if could_be_sender and not is_likely_year(digits) { none } else { (digits, rest) }
}

// A number that could also be a sender, or part of a name, is a year only if it's one of these.
pub fn is_likely_year(word: Str) -> Bool { word.size == 4 and word.to_int() is some(1900..=2099) }

// If the text ends with a weekday that the date could fall on, this removes that. Monday is 1.
pub fn take_weekday(edit text: Str, date: WrittenDate, order: DateOrder? = none) -> Int? {
  var rest = text
  word = take_last_word(edit rest)
  weekday = (try weekday_names.find_where(name => stands_for(word, name))) + 1

  // Until an order has been chosen, the weekday may fit either.
  readings = [order else :day_first, order else :month_first].filter_map(way => date.resolve(way))
  if not readings.is_empty() and readings.all(real => real.weekday() != weekday) { return none }
  text = rest
  weekday
}

fn take_last_word(edit text: Str) -> Text {
  trimmed = text.trim_end_chars(word_breaks)
  start = trimmed.bytes.find_last_where(byte => word_breaks.has(byte)).map(at => at + 1) else 0
  text = trimmed[..start]
  trimmed[start..]
}

// Reads "2027-01-04", "4/1/27" or "04-Jan-2027".
pub fn joined_date(word: Str) -> WrittenDate? {
  parts = word.split_in(ascii_set("-/."))
  numbers = parts.filter_map(part => part.parse_digits(10))
  if parts.size == 3 and numbers is [first, last] and month_number(parts[1]) is some(month) {
    if parts[0].size == 4 { return :plain(first, month, last) }
    return :plain(if parts[2].size == 2 { 2000 + last } else { last }, month, first)
  }

  if numbers.size != parts.size { return none }
  match numbers {
    [year, month, day] if parts[0].size == 4 => :plain(year, month, day)
    // A phone number such as 555-010-0123 has the shape of a date.
    [_, _, _] if parts[0].size > 2 or parts[1].size > 2 => :incomplete
    [first, second, year] if parts[2].size == 2 => :year_last(first, second, 2000 + year)
    [first, second, year] if parts[2].size == 4 => :year_last(first, second, year)
    [first, second] if word.has('/') and parts.all(part => part.size <= 2) => :short(first, second)
    [_, _] | [_, _, _] => :incomplete
    else => none
  }
}

// Reads "Jan 4, 2027" or "4th January 2027", of which the last word has already been taken.
fn take_named_date(edit rest: Str, last: Str) -> WrittenDate? {
  middle = take_last_word(edit rest)
  if month_and_day(middle, last) is some((month, day)) { return :yearless(month, day) }
  (month, day) = try month_and_day(take_last_word(edit rest), middle)
  year = try last.parse_digits(10)
  :plain(if last.size == 2 { 2000 + year } else { year }, month, day)
}

pub fn month_and_day(first: Str, second: Str) -> (Int, Int)? {
  if month_number(first) is some(month) { return (month, try day_number(second)) }
  (try month_number(second), try day_number(first))
}

pub fn day_number(word: Str) -> Int? {
  number = word.trim_end_chars(ascii_set("stndrh"))
  if number.size <= 2 { number.parse_digits(10) } else { none }
}

pub fn month_number(word: Str) -> Int? {
  time.month_names
    .find_where(name => stands_for(word.trim_suffix("."), name))
    .map(index => index + 1)
}

fn stands_for(word: Str, name: Str) -> Bool {
  word.size >= 3 and name.first_bytes(word.size).equals_no_case_ascii(word)
}

// Picks the order that makes the most dates real, and then the one that keeps them closest
// together.
pub fn likely_order(dates: [WrittenDate]) -> DateOrder {
  if misfit(dates, :day_first) < misfit(dates, :month_first) { :day_first } else { :month_first }
}

fn misfit(dates: [WrittenDate], order: DateOrder) -> (Int, Int, Int) {
  days = dates.filter_map(date => date.resolve(order).map(real => Int(real.day_number())))
  (
    dates.count(date => not date.exists(order)),
    (days.max() else 0) - (days.min() else 0),
    if dates.any(date => date is :short(..)) { stretch_of_year(dates, order) } else { 0 },
  )
}

// How much of a year the dates cover. Their years are left aside, so December is next to January.
fn stretch_of_year(dates: [WrittenDate], order: DateOrder) -> Int {
  days = dates
    .filter_map(date => (date.resolve(order) else date.in_leap_year(order)))
    .map(real => real.day_of_year())
    .sorted()
  first = days.first() else return 0
  gaps = List.filled_by(days.size, i => (days.get(i + 1) else (first + 366)) - days[i])
  366 - (gaps.max() else 0)
}
