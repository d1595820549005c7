fn seconds_in(line: Str) -> Int? { find_time(line).map(found => found.time.since_midnight) }

fn offset_in(line: Str) -> Int? { (try find_time(line)).time.offset }

test "both 12-hour and 24-hour times are read" {
  expect seconds_in("09:02") == 32_520
  expect seconds_in("9:02:11 PM") == 75_731
  expect seconds_in("12:05am") == 300
  expect seconds_in("12:05 p.m.") == 43_500
}

test "a name that begins with Am isn't a half of the day" {
  expect find_time("12:05 Amy")?.after == " Amy"
  expect seconds_in("12:05 Amélie") == 43_500
}

test "a time that no clock shows isn't read" {
  expect find_time(each("24:00", "9:60", "9:2", "123:45", "25:10:30", "9:00:75", "")) is none
}

test "a zone is read, but the end of a meeting isn't one" {
  expect offset_in("09:02:11.250Z") == 0
  expect offset_in("09:02:11+05:30") == 19_800
  expect offset_in("09:02:11-0800") == -28_800
  expect offset_in("2027-01-04T09:02+01:00,Ann") == 3600
  expect offset_in("2027-01-04T09:02-05:00,Ann") == -18_000
  expect offset_in("09:02:11 +0100 Ann") == 3600
  expect offset_in("09:02 GMT-8") == -28_800
  expect offset_in("9:02 AM PDT Ann") == -25_200
  expect offset_in("9:00-10:00") is none
}

test "the start of a sender isn't taken for a zone or a fraction" {
  sender = each(
    "Zoe",
    " ESTHER",
    " P. M. Jones",
    " +1 555 0100",
    " +1300 555 010",
    "+44 7700 900123",
    ",1001",
    ",101,hello",
    ",101st",
  )
  expect find_time("09:02:11{sender}")?.after == sender
}

test "a mark that could be part of the sender leaves the time unread" {
  expect find_time(each("9:02 pm-bot", "9:02 Am Lee", "12:02 Am: hello", "9:02:11,555 0100"))
    is none
}
