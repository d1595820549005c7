import ./tests/helpers { brief_log_of, log_of, problems_in, read_barred }

test "messages come out in their pasted order, and a name's case doesn't matter" {
  chat = read_chat("2027-01-05 09:00 Zoë\r\n\r\n2027-01-04 10:00 Bob\r\n2027-01-04 10:00 ZOË")
  expect log_of(chat) == ["2027-01-05T09:00 Zoë", "2027-01-04T10:00 Bob", "2027-01-04T10:00 Zoë"]
  expect chat.people == ["Zoë", "Bob"] and chat.skipped.is_empty()
}

test "a file whose lines end in a carriage return alone has a message on each" {
  expect read_chat("09:02,Ann,hi\r09:03,Bob,hi\r09:04,Cy,hi").people == ["Ann", "Bob", "Cy"]
}

test "an invisible mark or a thin space doesn't make a new person" {
  chat = read_chat("12:58 Ann\n12:59 \u{2068}Ann\u{2069}\n1:00\u{2009}PM Ann\n13:01 Ann\u{200b}")
  expect chat.people == ["Ann"] and log_of(chat)[2] == "1970-01-01T13:00 Ann"
}

test "a full-width colon ends a name" {
  expect read_chat("09:02 美咲：おはよう\n09:03 美咲：います？").people == ["美咲"]
}

test "without dates, a clock that goes back starts a new day, and one that stands still doesn't" {
  chat = read_chat("23:59 Ann\n23:59 Bob\n00:01 Cy")
  expect log_of(chat) == ["1970-01-01T23:59 Ann", "1970-01-01T23:59 Bob", "1970-01-02T00:01 Cy"]
  expect not chat.has_dates
}

test "an undated line that's up to ten minutes late stays on its day, and no later one does" {
  expect log_of(read_chat("14:10 Ann\n14:00 Bob\n14:10 Cy"))
    == ["1970-01-01T14:10 Ann", "1970-01-01T14:00 Bob", "1970-01-01T14:10 Cy"]
  expect log_of(read_chat("14:10:01 Ann\n14:00:00 Bob"))[1] == "1970-01-02T14:00 Bob"
}

test "a line that's late isn't put on the day before the message above it" {
  expect log_of(read_chat("00:02 Ann\n00:00 Bob\n23:59 Cy"))
    == ["1970-01-01T00:02 Ann", "1970-01-01T00:00 Bob", "1970-01-01T23:59 Cy"]
}

test "on a twelve-hour clock with no AM or PM, lunchtime doesn't start a new day" {
  expect log_of(read_chat("12:59 Bob\n1:01 Ann\n1:00 Di\n4:00 Cy\n9:00 Bob")) == [
    "1970-01-01T12:59 Bob",
    "1970-01-01T13:01 Ann",
    "1970-01-01T13:00 Di",
    "1970-01-01T16:00 Cy",
    "1970-01-02T09:00 Bob",
  ]
  expect log_of(read_chat("22:00 Ann\n11:30 Bob"))[1] == "1970-01-02T11:30 Bob"
}

test "twelve hours are added from ten minutes before the message above to three hours after it" {
  (clock, read_as) = each(
    ("1:19:59", "02T01:19"),
    ("1:20:00", "01T13:20"),
    ("4:30:00", "01T16:30"),
    ("4:30:01", "02T04:30"),
  )
  expect log_of(read_chat("12:00 Ann\n1:30 Ann\n{clock} Bob"))[2] == "1970-01-{read_as} Bob"
}

test "neither twelve hours nor a late line's day reach across a heading, or move a dated line" {
  (below, read_as) = each(
    ("4 Jan 2027\n1:01", "04T01:01"),
    ("5 Jan 2027\n12:55", "05T12:55"),
    ("2027-01-04 1:01", "04T01:01"),
  )
  expect log_of(read_chat("2027-01-04 12:59 Bob\n{below} Ann"))[1] == "2027-01-{read_as} Ann"
}

test "people who share a surname in CSV stay apart" {
  names: List<Text> = ["Lee, Ann", "Lee, Bob", "Ray, Cy"]
  expect read_chat(names.map(name => "2027-01-04T09:02:11Z,\"{name}\"").join("\n")).people == names
}

test "a surname isn't taken for a weekday, even on that day" {
  date = each("2027-01-04 ", "2027-01-03 ", "")
  chat = read_chat("Wei Sun {date}09:02\n".repeat(each(1, 5)) + "Wei {date}09:03\nBob {date}09:04")
  expect chat.people == ["Wei Sun", "Wei", "Bob"]
}

test "a weekday has to fit the date in the order that was chosen" {
  expect read_chat("Wei Sun 8/1/27 09:02", order: :day_first).people == ["Wei Sun"]
}

test "a remark that has a date doesn't turn everyone's weekdays into surnames" {
  chat =
    read_chat("Ann Mon 4 Jan 2027 9:00\nit's due 8 Jan 2027 17:00 sharp\nAnn Tue 5 Jan 2027 9:00")
  expect log_of(chat) == ["2027-01-04T09:00 Ann", "2027-01-05T09:00 Ann"]
}

test "a day that isn't a date doesn't become part of a name" {
  pasted = each(
    "Ann — yesterday 23:59\nAnn — today 0:01",
    "Ann, Mon 23:59\nAnn, Tue 0:01",
    "[Mon 9:02] Ann: hi\n[Mon 9:03] Bob: hi",
  )
  expect problems_in(read_chat(pasted)) == [(1, :no_stamp), (2, :no_stamp)]
}

test "no part of a date or a time is taken for a sender" {
  pasted = each(
    "04-Jan-2027 09:02,Ann\n04-Jan-2027 09:03,Bob",
    "13/1/27, 11:59 a. m. - Ann: hola\n13/1/27, 12:01 p. m. - Bob: hola",
    "Ann, Jan. 4, 2027, 11:59 p.m.\nBob, Jan. 5, 2027, 12:01 a.m.",
    "[2027-01-04 09:02 EST] Ann: hi\n[2027-01-04 06:03 PST] Bob: hi",
  )
  chat = read_chat(pasted)
  expect chat.people == ["Ann", "Bob"]
  expect 0 < chat.messages[1].at - chat.messages[0].at <= 120
}

test "a bar ends a name only if every line has one" {
  expect read_chat("9:00 Ann | hi\n9:01 Bob | note: hi").people == ["Ann", "Bob"]
  chat = read_chat("9:00 Ann | HR: hi\n9:01 Ann | IT: hi\n9:02 Bob: hi\n9:03 Ann | HR")
  expect chat.people == ["Ann | HR", "Ann | IT", "Bob"] and problems_in(chat) == [(4, :no_stamp)]
}

test "a cell after the time is passed over if it's empty on every line" {
  chat = read_chat("09:02\t\tAnn\n09:03\t\tBob")
  expect log_of(chat) == ["1970-01-01T09:02 Ann", "1970-01-01T09:03 Bob"]
}

test "a cell that some line fills isn't passed over on the others" {
  chat = read_chat("09:02\tAnn\thi\n09:03\t\thello\n09:04\tBob\thi")
  expect chat.people == ["Ann", "Bob"] and problems_in(chat) == [(2, :no_stamp)]
}

test "a line that's typed with no tabs doesn't fill the empty cell" {
  expect read_chat("09:02\t\tAnn\n09:03\t\tBob\n09:04 Cy").people == ["Ann", "Bob", "Cy"]
}

test "times in other zones are moved to the first one" {
  chat = read_chat("2027-01-04T09:00:00+01:00 Ann\n2027-01-04T03:01:00-05:00 Bob")
  expect log_of(chat) == ["2027-01-04T09:00 Ann", "2027-01-04T09:01 Bob"]
}

test "without dates, a change of zone doesn't start a new day" {
  chat = read_chat("23:30Z Ann\n00:31+01:00 Bob\n18:32:00-05:00 Cy\n00:01Z Ann")
  expect log_of(chat) == [
    "1970-01-01T23:30 Ann",
    "1970-01-01T23:31 Bob",
    "1970-01-01T23:32 Cy",
    "1970-01-02T00:01 Ann",
  ]
}

test "the first and last dates that can be written are read, and a longer year is listed" {
  chat = read_chat("0001-01-01T00:00-14:00 Ann\n9999-12-31T23:59+14:00 Bob\n4 Jan 99999 9:00 Cy")
  expect chat.people == ["Ann", "Bob"] and problems_in(chat) == [(3, :bad_date)]
}

test "a surname before Today isn't a weekday, and a weekday doesn't change a sender's look" {
  chat = read_barred(
    "Ann — Monday, Jan 4 at 9:02|hi|Bob — Tuesday, Jan 5 at 9:02|hi|Joe Friday — Today at 9:02|hi"
  )
  expect chat.people == ["Ann", "Bob", "Joe Friday"]
  expect read_barred("Joe Friday Today 9:02").people == ["Joe Friday"]
}

test "a weekday that's set off from the name goes with its recent date, though others have none" {
  gap = each(" — ", "  ")
  expect brief_log_of("Ann{gap}Tue, Jan 4 at 9:02|hi|Bob{gap}Jan 5 at 9:03|ok")
    == "04T09:02 Ann, 05T09:03 Bob"
}

test "a known zone, and a name in a cell of its own, are still read" {
  (rest, name) = each(
    (" UTC\tAnn", "Ann"),
    (" UTC IAN\thello", "IAN"),
    ("\tIAN\thello", "IAN"),
    (" | JO | hi", "JO"),
    (" - JO\thi", "JO"),
    (" JO: hi", "JO"),
    (" Ian\thello", "Ian"),
    (" ESTHER\thello", "ESTHER"),
    ("\t2027\thello", "2027"),
    (" 5501: hello", "5501"),
    (", 5501, hello", "5501"),
    (" 0770 090 0123", "0770 090 0123"),
  )
  date = Date.parse("2027-01-08") else panic("that's a date")
  chat = read_chat("{each("2027-01-04", "Jan 4")} 09:02:11{rest}", copied_on: date)
  expect log_of(chat) == ["2027-01-04T09:02 {name}"]
}

test "a year after the time finishes the date, whatever weekday is written" {
  chat = read_barred("{each("Mon", "Tue")} Jan  4 09:02:11 2027{each("\t", "-", ":")}Ann")
  expect log_of(chat) == ["2027-01-04T09:02 Ann"] and not chat.has_recent_dates
  expect read_barred("Wei Sun Jan 4 09:02 2027").people == ["Wei Sun"]
}

test "a year of two digits isn't in the first century, or its day a part of the name" {
  expect log_of(read_barred("Jan 4, 27 09:02 Ann")) == ["2027-01-04T09:02 Ann"]
  expect read_barred("Ann 4 Jan 27 23:58|Bob 4 Jan 27 23:59|Ann 5 Jan 27 00:01").people == []
}

const pieces: List<Text> = [
  "\n", "\n", " ", " Ann", "Bob ", ": hi", " 09:00", " 8:15 pm", "2027-01-04", "13/1/27", "é", ",",
]

test "each line that isn't blank is a heading, part of a message or reported" (picks: List<u8>) {
  pasted = picks.map(pick => pieces[pick % pieces.size]).join("")
  chat = read_chat(pasted)
  lines = read_lines(pasted.lines())
  is_listed = List.filled_by(lines.size, i => chat.skipped.any(line => line.line_number == i + 1))
  passed = List.filled_by(lines.size, i => lines[i] is :heading(_) | :name and not is_listed[i])
  expect passed.count(is_passed => is_passed) + chat.messages.size + chat.skipped.size
    == pasted.lines().count(line => not line.is_blank())
  expect Set.of(chat.messages.map(message => chat.people[message.sender])).size == chat.people.size
}
