fn seconds_in(line: Str) -> Int? { find_time(line).map(found => found.time.since_midnight) }

fn offset_in(line: Str) -> Int? { (try find_time(line)).time.offset }

test "both 12-hour and 24-hour times are read" {
  expect seconds_in("09:02") == 32_520
  expect seconds_in("9:02:11 PM") == 75_731
  expect seconds_in("12:05am") == 300
  expect seconds_in("12:05 p.m.") == 43_500
}

test "a name that begins with Am isn't a half of the day" {
  expect find_time("12:05 Amy")?.after == " Amy"
  expect seconds_in("12:05 Amélie") == 43_500
}

test "a time that no clock shows isn't read" {
  expect find_time(each("24:00", "9:60", "9:2", "123:45", "25:10:30", "9:00:75", "")) is none
}

test "a zone is read only after seconds" {
  expect offset_in("09:02:11.250Z") == 0
  expect offset_in("09:02:11+05:30") == 19_800
  expect offset_in("09:02:11-0800") == -28_800
  expect offset_in("9:00-10:00") is none
}
