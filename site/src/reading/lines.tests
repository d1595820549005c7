import ./tests/helpers { read_line }

fn name_in(line: Str) -> Text? {
  :stamped(stamp) = read_line(line) else return none
  stamp.name
}

test "the sender is found before or after the time, and the message's text is dropped" {
  line = each(
    "09:02 Mary Ann",
    "2027-01-04T09:02:11Z,Mary Ann,hello",
    "\"2027-01-04 09:02\",\"Mary Ann\",\"hello\"",
    "2027-01-04\t09:02\tMary  Ann\thello",
    "\u{200e}[04/01/2027, 09:02:11] ~\u{202f}Mary Ann: lunch at 12:30?",
    "1/4/27, 9:02\u{202f}AM - Mary Ann: hello",
    "[09:02] <Mary Ann> hello",
    "Mary Ann  9:02 AM",
    "Mary Ann: 9:02",
    "Mary Ann (9:02 AM): hello",
    "Mary Ann — Jan 4, 2027 at 9:02 AM",
  )
  expect name_in(line) == "Mary Ann"
}

test "a sender may be a phone number, or have a comma, brackets or another script" {
  name = each("+44 7700 900123", "Okafor, Ada", "Sam (Legal)", "美咲", "June")
  expect name_in("[04/01/2027, 09:02] {name}: hello") == name
}

test "a cell is the sender's whole name, whatever it has inside" {
  expect name_in(`2027-01-04T09:02:11Z,"Lee, Ann"`) == "Lee, Ann"
  expect name_in(`09:02,"Lee,Ann; ""Nan""",hello`) == `Lee,Ann; "Nan"`
  expect name_in("09:02\tAnn | HR\thello") == "Ann | HR"
  expect name_in("[09:02] <ann|work> hello") == "ann|work"
  expect name_in("09:02 Ann <ann@example.com>: hello") == "Ann <ann@example.com>"
  expect name_in("2027-01-04T09:02+01:00,Ann") == "Ann"
}

test "on its own, a line's weekday goes with its date, unless it's in the name's cell" {
  expect name_in("Wei Sun 2027-01-03 09:02") == "Wei"
  expect name_in("Wei Sun 2027-01-04 09:02") == "Wei Sun"
  expect name_in("Wei Sun 00:00, 03/01/2027") == "Wei Sun"
  expect name_in(each(`"Wei Sun" `, "Wei Sun,", "Wei Sun\t") + "2027-01-03 09:02") == "Wei Sun"
  expect name_in("Wei\tSun\t2027-01-03\t09:02") == "Wei"
}

test "a line has no sender if it's unclear where the name begins or ends" {
  line = each(
    "09:02,Lee, Ann",
    `09:02,"Lee, Ann`,
    "09:02,,hello",
    `09:02,"",hello`,
    "17,Ann,09:02",
    "17 | Ann | 09:02",
    "17\tAnn\t09:02",
    "09:02 NZDT,Ann",
    "[09:02 NZDT] Ann: hello",
    "09:02 Ann 2027-01-04",
    "9:00-10:00 Ann",
    "9:00 - 10:00 Ann",
    "09:02:11+99:00,Ann",
  )
  expect read_line(line) is :unread(..) | :other
}

test "a line has no sender if its cell is empty where another line's is filled" {
  expect read_lines(["09:01\tAnn", "09:02\t\thello"])[1] is :unread(..)
}

test "a phone number after a time isn't its date" {
  expect name_in("09:02 555-010-0123: hello") == "555-010-0123"
}

test "a sentence that mentions a time has no sender" {
  expect read_line(each("see you at 10:30", "at 10:30", "the 10:30 is off")) is :unread(_, false)
  expect read_line("10:30") is :lone_time(_) and read_line("hello") == :other
}

test "no text around a time makes a blank name or a panic" (before: Text, after: Text) {
  middle = each("9:02", "09:02:11", "4 Jan 2027 9:02 pm")
  expect name_in(before + middle + after) != ""
}

test "a line has a time even if that can't be read with what follows it" {
  expect has_time(each("9:03", "see you at 10：30.", "room 4, 9:02 pm-bot", "9:00-10:00"))
  expect not has_time(each("", "hello", "Jan 4", "won 3:1", "24:00", "123:45"))
}
