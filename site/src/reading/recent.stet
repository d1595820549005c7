// Works out which day a date is. A recent one, such as Today or Jan 4th, goes by the day on which
// the chat was copied.
import time { Date }
import ./dates { DateOrder, WrittenDate }

// The calendar repeats after 400 years.
const days_in_cycle = 146_097

// One 29 February can be this many years after the last.
const longest_leap = 8

// Day 0 is 1 January 1970.
pub fn day_of(written: WrittenDate, order: DateOrder, copied_on: Date) -> Int {
  spec copy_day = Int(copied_on.day_number())
  claim if written.has_year() { written.resolve(order) is not none }
  claim if written.resolve(order) is some(date) { result == Int(date.day_number()) }
  claim if written is :days_ago(days) { result == copy_day - days }
  claim if written is :weekday(_) { copy_day - 7 <= result < copy_day }

  // Nothing that was copied was sent on a later day.
  claim if written.in_leap_year(order) is not none { result <= copy_day }

  today = Int(copied_on.day_number())
  if written.resolve(order) is some(date) { return Int(date.day_number()) }
  match written {
    :days_ago(days) => today - days
    :weekday(weekday) => today - 1 - (copied_on.weekday() - 1 - weekday).floor_mod(7)
    else => latest_like(written.in_leap_year(order) else panic("the date isn't real"), copied_on)
  }
}

fn latest_like(date: Date, copied_on: Date) -> Int {
  for year in reverse copied_on.year - longest_leap..=copied_on.year {
    // A year that's half typed can be 0002, and a Date can't go back far from there.
    twin = Date.of(year.floor_mod(400), date.month, date.day) else continue
    number = Int(twin.day_number()) + year.floor_div(400) * days_in_cycle
    if number <= Int(copied_on.day_number()) { return number }
  }

  panic("no leap year was found")
}
