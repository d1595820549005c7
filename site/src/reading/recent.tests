test "a date with no year, or a weekday, is the first that's met in walking back" (start: u32) {
  copied_on = Date.from_day_number(Int(start) % 3_000_000 - 700_000)
  var seen = Set<WrittenDate>()
  for back in 0..400 {
    date = copied_on.plus_days(-back) else panic("the calendar ran out")
    yearless = WrittenDate.yearless(date.month, date.day)
    for written in [yearless, if back == 0 { :days_ago(0) } else { :weekday(date.weekday()) }] {
      if seen.add(written) {
        expect day_of(written, :day_first, copied_on) == Int(date.day_number())
      }
    }
  }
}

fn day_on(year: Int, month: Int, day: Int) -> Date {
  Date.of(year, month, day) else panic("there's no such date")
}

test "29 February goes back to the last leap year" {
  (year, leap_year) = each((2027, 2024), (2028, 2024), (2029, 2028), (2104, 2096))
  expect day_of(:yearless(2, 29), :day_first, day_on(year, 2, 28))
    == Int(day_on(leap_year, 2, 29).day_number())
}

test "a date can be before the calendar's first day" {
  first = day_on(0, 1, 1)
  expect day_of(:yearless(12, 31), :day_first, first) == Int(first.day_number()) - 1
}
