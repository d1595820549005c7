import ./tests/helpers { brief_log_of, log_of, problems_in, read_barred }

test "messages come out in their pasted order, and a name's case doesn't matter" {
  chat = read_chat("2027-01-05 09:00 Zoë\r\n\r\n2027-01-04 10:00 Bob\r\n2027-01-04 10:00 ZOË")
  expect log_of(chat) == ["2027-01-05T09:00 Zoë", "2027-01-04T10:00 Bob", "2027-01-04T10:00 Zoë"]
  expect chat.people == ["Zoë", "Bob"] and chat.skipped.is_empty()
}

test "a file whose lines end in a carriage return alone has a message on each" {
  expect read_chat("09:02,Ann,hi\r09:03,Bob,hi\r09:04,Cy,hi").people == ["Ann", "Bob", "Cy"]
}

test "an invisible mark or a thin space doesn't make a new person" {
  chat = read_chat("12:58 Ann\n12:59 \u{2068}Ann\u{2069}\n1:00\u{2009}PM Ann\n13:01 Ann\u{200b}")
  expect chat.people == ["Ann"] and log_of(chat)[2] == "1970-01-01T13:00 Ann"
}

test "a full-width colon ends a name" {
  expect read_chat("09:02 美咲：おはよう\n09:03 美咲：います？").people == ["美咲"]
}

test "without dates, a clock that goes back starts a new day, and one that stands still doesn't" {
  chat = read_chat("23:59 Ann\n23:59 Bob\n00:01 Cy")
  expect log_of(chat) == ["1970-01-01T23:59 Ann", "1970-01-01T23:59 Bob", "1970-01-02T00:01 Cy"]
  expect not chat.has_dates
}

test "an undated line that's up to ten minutes late stays on its day, and no later one does" {
  expect log_of(read_chat("14:10 Ann\n14:00 Bob\n14:10 Cy"))
    == ["1970-01-01T14:10 Ann", "1970-01-01T14:00 Bob", "1970-01-01T14:10 Cy"]
  expect log_of(read_chat("14:10:01 Ann\n14:00:00 Bob"))[1] == "1970-01-02T14:00 Bob"
}

test "a line that's late isn't put on the day before the message above it" {
  expect log_of(read_chat("00:02 Ann\n00:00 Bob\n23:59 Cy"))
    == ["1970-01-01T00:02 Ann", "1970-01-01T00:00 Bob", "1970-01-01T23:59 Cy"]
}

test "on a twelve-hour clock with no AM or PM, lunchtime doesn't start a new day" {
  expect log_of(read_chat("12:59 Bob\n1:01 Ann\n1:00 Di\n4:00 Cy\n9:00 Bob")) == [
    "1970-01-01T12:59 Bob",
    "1970-01-01T13:01 Ann",
    "1970-01-01T13:00 Di",
    "1970-01-01T16:00 Cy",
    "1970-01-02T09:00 Bob",
  ]
  expect log_of(read_chat("22:00 Ann\n11:30 Bob"))[1] == "1970-01-02T11:30 Bob"
}

test "twelve hours are added from ten minutes before the message above to three hours after it" {
  (clock, read_as) = each(
    ("1:19:59", "02T01:19"),
    ("1:20:00", "01T13:20"),
    ("4:30:00", "01T16:30"),
    ("4:30:01", "02T04:30"),
  )
  expect log_of(read_chat("12:00 Ann\n1:30 Ann\n{clock} Bob"))[2] == "1970-01-{read_as} Bob"
}

test "neither twelve hours nor a late line's day reach across a heading, or move a dated line" {
  (below, read_as) = each(
    ("4 Jan 2027\n1:01", "04T01:01"),
    ("5 Jan 2027\n12:55", "05T12:55"),
    ("2027-01-04 1:01", "04T01:01"),
  )
  expect log_of(read_chat("2027-01-04 12:59 Bob\n{below} Ann"))[1] == "2027-01-{read_as} Ann"
}

test "a heading dates the lines below it" {
  chat = read_chat("Cy 8:00\n4 Jan 2027\nAnn 5:00 PM\nhello\n6 Jan 2027\nBob 9:00\n10:30 works")
  expect log_of(chat) == ["2027-01-03T08:00 Cy", "2027-01-04T17:00 Ann", "2027-01-06T09:00 Bob"]
  expect problems_in(chat) == [(4, :no_stamp), (7, :out_of_place)]
}

test "lines under an unreadable heading aren't put on the day before" {
  chat = read_chat("4 Jan 2027\n9:00 Ann\n{each("32 Jan", "30 Feb 2027", "Tuesday 5/1")}\n9:01 Bob")
  expect problems_in(chat) == [(3, :bad_date), (4, :no_date)]
}

test "a heading with no year starts a day, and a message that's just a number doesn't" {
  number = each("3.5", "1/4")
  chat = read_barred("Monday, January 4th|Ann 9:00|{number}|Bob 9:01|Tuesday, January 5th|Ann 9:02")
  expect log_of(chat) == ["2027-01-04T09:00 Ann", "2027-01-04T09:01 Bob", "2027-01-05T09:02 Ann"]
  expect problems_in(chat) == [(3, :no_stamp)]
}

test "messages under different days' headings are that many days apart" {
  (first, second, days) = each(
    ("Yesterday", "Today", 1),
    ("2027.01.04 Monday", "2027.01.05 Tuesday", 1),
    ("Friday, January 8th", "Monday, January 11th", 3),
    ("26 Feb", "29 Feb", 3),
    ("4 Jan", "4 Jan", 0),
  )
  chat = read_barred("{first}|Ann 9:02|{second}|Bob 9:03", copied_on: "2028-03-01")
  expect chat.messages[1].at - chat.messages[0].at == days * 86_400 + 60
}

test "a date or a phone number that someone sent doesn't begin a day" {
  reply = each("Jan 15", "15/01/2027", "555-010-0123")
  chat = read_chat("Ann  9:02 AM\nWell?\nBob  9:03 AM\n{reply}\nAnn  9:04 AM\nok")
  expect log_of(chat) == ["1970-01-01T09:02 Ann", "1970-01-01T09:03 Bob", "1970-01-01T09:04 Ann"]
}

test "a date that someone sent doesn't swap an export's days and months" {
  chat = read_chat("[04/01/2027, 23:59] Ann: it's due\n01/12/2027\n[05/01/2027, 00:01] Bob: ok")
  expect log_of(chat) == ["2027-01-04T23:59 Ann", "2027-01-05T00:01 Bob"]
}

test "below a message's text, Today begins a day, but a weekday alone is more text" {
  (line, date) = each(("Today", "2027-01-08"), ("Monday", "2027-01-07"))
  chat = read_barred("Yesterday|Ann  9:02 AM|I can do|{line}|Bob  9:03 AM|ok")
  expect log_of(chat) == ["2027-01-07T09:02 Ann", "{date}T09:03 Bob"]
}

test "people who share a surname in CSV stay apart" {
  names: List<Text> = ["Lee, Ann", "Lee, Bob", "Ray, Cy"]
  expect read_chat(names.map(name => "2027-01-04T09:02:11Z,\"{name}\"").join("\n")).people == names
}

test "a surname isn't taken for a weekday, even on that day" {
  date = each("2027-01-04 ", "2027-01-03 ", "")
  chat = read_chat("Wei Sun {date}09:02\n".repeat(each(1, 5)) + "Wei {date}09:03\nBob {date}09:04")
  expect chat.people == ["Wei Sun", "Wei", "Bob"]
}

test "a weekday has to fit the date in the order that was chosen" {
  expect read_chat("Wei Sun 8/1/27 09:02", order: :day_first).people == ["Wei Sun"]
}

test "a remark that has a date doesn't turn everyone's weekdays into surnames" {
  chat =
    read_chat("Ann Mon 4 Jan 2027 9:00\nit's due 8 Jan 2027 17:00 sharp\nAnn Tue 5 Jan 2027 9:00")
  expect log_of(chat) == ["2027-01-04T09:00 Ann", "2027-01-05T09:00 Ann"]
}

test "a day that isn't a date doesn't become part of a name" {
  pasted = each(
    "Ann — yesterday 23:59\nAnn — today 0:01",
    "Ann, Mon 23:59\nAnn, Tue 0:01",
    "[Mon 9:02] Ann: hi\n[Mon 9:03] Bob: hi",
  )
  expect problems_in(read_chat(pasted)) == [(1, :no_stamp), (2, :no_stamp)]
}

test "no part of a date or a time is taken for a sender" {
  pasted = each(
    "04-Jan-2027 09:02,Ann\n04-Jan-2027 09:03,Bob",
    "13/1/27, 11:59 a. m. - Ann: hola\n13/1/27, 12:01 p. m. - Bob: hola",
    "Ann, Jan. 4, 2027, 11:59 p.m.\nBob, Jan. 5, 2027, 12:01 a.m.",
    "[2027-01-04 09:02 EST] Ann: hi\n[2027-01-04 06:03 PST] Bob: hi",
  )
  chat = read_chat(pasted)
  expect chat.people == ["Ann", "Bob"]
  expect 0 < chat.messages[1].at - chat.messages[0].at <= 120
}

test "a bar ends a name only if every line has one" {
  expect read_chat("9:00 Ann | hi\n9:01 Bob | note: hi").people == ["Ann", "Bob"]
  chat = read_chat("9:00 Ann | HR: hi\n9:01 Ann | IT: hi\n9:02 Bob: hi\n9:03 Ann | HR")
  expect chat.people == ["Ann | HR", "Ann | IT", "Bob"] and problems_in(chat) == [(4, :no_stamp)]
}

test "a cell after the time is passed over if it's empty on every line" {
  chat = read_chat("09:02\t\tAnn\n09:03\t\tBob")
  expect log_of(chat) == ["1970-01-01T09:02 Ann", "1970-01-01T09:03 Bob"]
}

test "a cell that some line fills isn't passed over on the others" {
  chat = read_chat("09:02\tAnn\thi\n09:03\t\thello\n09:04\tBob\thi")
  expect chat.people == ["Ann", "Bob"] and problems_in(chat) == [(2, :no_stamp)]
}

test "a line that's typed with no tabs doesn't fill the empty cell" {
  expect read_chat("09:02\t\tAnn\n09:03\t\tBob\n09:04 Cy").people == ["Ann", "Bob", "Cy"]
}

test "a heading settles the order of day and month if the messages' own dates don't" {
  chat = read_chat("2027-01-04 09:00 Ann\n2027-01-04 09:01 Bob\n13/1/27\n09:00 Ann")
  expect log_of(chat).last() == "2027-01-13T09:00 Ann"
}

test "the order of day and month can be chosen" {
  expect log_of(read_chat("4/1/27 09:00 Ann", order: :day_first)) == ["2027-01-04T09:00 Ann"]
  expect log_of(read_chat("4/1/27 09:00 Ann", order: :month_first)) == ["2027-04-01T09:00 Ann"]
}

test "times in other zones are moved to the first one" {
  chat = read_chat("2027-01-04T09:00:00+01:00 Ann\n2027-01-04T03:01:00-05:00 Bob")
  expect log_of(chat) == ["2027-01-04T09:00 Ann", "2027-01-04T09:01 Bob"]
}

test "without dates, a change of zone doesn't start a new day" {
  chat = read_chat("23:30Z Ann\n00:31+01:00 Bob\n18:32:00-05:00 Cy\n00:01Z Ann")
  expect log_of(chat) == [
    "1970-01-01T23:30 Ann",
    "1970-01-01T23:31 Bob",
    "1970-01-01T23:32 Cy",
    "1970-01-02T00:01 Ann",
  ]
}

test "the first and last dates that can be written are read, and a longer year is listed" {
  chat = read_chat("0001-01-01T00:00-14:00 Ann\n9999-12-31T23:59+14:00 Bob\n4 Jan 99999 9:00 Cy")
  expect chat.people == ["Ann", "Bob"] and problems_in(chat) == [(3, :bad_date)]
}

test "a heading below a time that's only text still begins a day" {
  text = each("9:03", "hi|3:00")
  expect brief_log_of("4 Jan 2027|Ann  9:02|{text}|6 Jan 2027|Bob  9:07|ok")
    == "04T09:02 Ann, 06T09:07 Bob"
}

test "a recent heading goes by the day that the chat was copied on" {
  (heading, date) = each(
    ("Today", "2027-01-08"),
    ("--- YESTERDAY ---", "2027-01-07"),
    ("Jan 8th", "2027-01-08"),
    ("9 January", "2026-01-09"),
    ("Saturday, January 4th", "2027-01-04"),
    ("Thursday", "2027-01-07"),
    ("Friday", "2027-01-01"),
  )
  chat = read_barred("1 Dec 2020|Ann 9:00|{heading}|Bob 9:01")
  expect log_of(chat) == ["2020-12-01T09:00 Ann", "{date}T09:01 Bob"]
  expect chat.has_recent_dates and chat.skipped.is_empty()
}

test "a paste with only weekday headings keeps its numbered days" {
  chat = read_barred("Monday|Ann 9:02|Wednesday|Bob 9:03")
  expect log_of(chat) == ["1970-01-01T09:02 Ann", "1970-01-03T09:03 Bob"]
  expect not chat.has_dates and not chat.has_recent_dates
}

test "a recent heading that dates no message doesn't make the chat depend on it" {
  lines = each("4 Jan 2027|9:00 Ann|Today", "Today|2027-01-04 9:00 Ann|9:01 Bob")
  expect not read_barred(lines).has_recent_dates
}

test "a recent date beside a time goes by the day that the chat was copied on" {
  (written, date) = each(
    ("Today", "2027-01-08"),
    ("Yesterday", "2027-01-07"),
    ("Jan 4th", "2027-01-04"),
    ("Saturday, 9 January", "2026-01-09"),
    ("12/30", "2026-12-30"),
  )
  line = each(
    "Ann — {written} at 9:02 AM",
    "Ann {written} 9:02",
    "[{written}, 9:02] Ann: hi",
    "Ann|  {written} at 9:02",
    "Ann|  9:02 {written}",
    "Ann (9:02, {written}): hi",
    "[9:02 AM {written}] Ann",
  )
  chat = read_barred(line)
  expect log_of(chat) == ["{date}T09:02 Ann"] and chat.has_recent_dates
}

test "the start of a message's text, or a name, isn't taken for a recent date" {
  pasted = each(
    "Ann,9:02,Today",
    "Ann\t9:02\t1/2",
    "Ann | 9:02 | Yesterday",
    "Ann, 9:02, Today is fine",
    "Ann (9:02) Jan 4 it is",
    "[9:02] Today: hi",
  )
  chat = read_chat(pasted)
  expect chat.messages.size == 1 and not chat.has_dates
  expect read_barred(each("9:02 Jan 2: hi", "9:02 Feb 29 2027 Ann")).messages.is_empty()
}

test "a full date after the time isn't passed over for a name that ends like a recent one" {
  expect read_barred("Ann Today 12:00, 03/01/2027").messages.is_empty()
  expect log_of(read_barred("Team 1/2 12:00 2027-01-03")) == ["2027-01-03T12:00 Team 1/2"]
}

test "a surname before Today isn't a weekday, and a weekday doesn't change a sender's look" {
  chat = read_barred(
    "Ann — Monday, Jan 4 at 9:02|hi|Bob — Tuesday, Jan 5 at 9:02|hi|Joe Friday — Today at 9:02|hi"
  )
  expect chat.people == ["Ann", "Bob", "Joe Friday"]
  expect read_barred("Joe Friday Today 9:02").people == ["Joe Friday"]
}

test "a weekday that's set off from the name goes with its recent date, though others have none" {
  gap = each(" — ", "  ")
  expect brief_log_of("Ann{gap}Tue, Jan 4 at 9:02|hi|Bob{gap}Jan 5 at 9:03|ok")
    == "04T09:02 Ann, 05T09:03 Bob"
}

test "1/4 follows the order of day and month, in which the day of the copy has no say" {
  (lines, order) = each(
    ("[1/4 9:02] Ann", DateOrder.month_first),
    ("[1/4 9:02] Ann|[13/4 9:02] Bob", :day_first),
    ("[1/4 9:02] Ann|[2/4 9:02] Bob", :day_first),
    ("[11/12 9:02] Ann|[12/12 9:02] Ann|[1/1 9:02] Bob", :day_first),
    ("[4/1/27 9:02] Ann|[5/1 9:02] Bob", :day_first),
    ("[1/4/27 9:02] Ann|[Today 9:02] Bob", :month_first),
    ("Ann  1/4/27 9:02|hi|Or 25/12 at 3:00|Bob  1/4/27 9:03|ok", :month_first),
  )
  expect read_barred(lines, each("2027-01-08", "2027-04-02")).date_order == order
}

test "a date with no year that's never real is left out, and gives the paste no dates" {
  chat = read_barred("Ann 9:00|Bob {each("Feb 30", "13/13", "2.1")} 9:01")
  expect problems_in(chat) == [(2, :bad_date)] and not chat.has_dates
}

test "below dated senders, one with only a time is from today, whichever kind is commoner" {
  gap = each(" — ", "  ", " ", ", ", "|  ")
  expect brief_log_of("Ann{gap}1/4 9:02 AM|a|Bob{gap}Yesterday 9:03 AM|b|Cy{gap}9:04 AM|c")
    == "04T09:02 Ann, 07T09:03 Bob, 08T09:04 Cy"
  expect brief_log_of("Ann{gap}1/4 9:02 AM|a|Bob{gap}9:03 PM|b|Cy{gap}9:04 AM|c")
    == "04T09:02 Ann, 08T21:03 Bob, 08T09:04 Cy"
}

test "a sender with only a time is from today above a date too, or below one that isn't real" {
  expect brief_log_of("Ann  9:02|a|Bob  1/4 9:03|b|Cy  9:04|c|Di  2/30 9:05|d|Ann  9:06|e")
    == "08T09:02 Ann, 04T09:03 Bob, 08T09:04 Cy, 08T09:06 Ann"
}

test "today's messages run over lunchtime on a twelve-hour clock, but never into tomorrow" {
  expect brief_log_of(
    "Ann  1/4 11:00|a|Bob  12:59|b|Cy  1:01|c|Di  4:00|d|Ann  7:00|e|Bob  10:00|f|Cy  12:30|g"
  )
    == "04T11:00 Ann, 08T12:59 Bob, 08T13:01 Cy, 08T16:00 Di, 08T19:00 Ann, 08T22:00 Bob, 08T12:30 Cy"
}

test "with a heading, or with no text below, a sender with only a time isn't from today" {
  lines = each("3 Jan|Ann  1/4 9:02|a|Bob  9:03|b", "Ann  1/4 9:02|Bob  9:03")
  expect brief_log_of(lines) == "04T09:02 Ann, 04T09:03 Bob"
}

test "messages above the first heading end on the day before it, and are timed among themselves" {
  (lines, read_as) = each(
    ("17:00 Ann|9:00 Bob|8:55 Cy", "02T17:00 Ann, 03T09:00 Bob, 03T08:55 Cy"),
    ("12:59 Ann|1:01 Bob", "03T12:59 Ann, 03T13:01 Bob"),
    ("Ann  11:58 PM|a|12:01|b", "02T23:58 Ann, 03T00:01 Ann"),
    // The latest isn't the last.
    ("12:30 Ann|3:30 Ann|6:30 Ann|9:30 Ann|12:02 Bob|11:59 Cy", "03T00:02 Bob, 02T23:59 Cy"),
  )
  expect brief_log_of("{lines}|Jan 4").ends_with(read_as)
}

test "messages above the first heading depend on the day of the copy just if it does" {
  (heading, is_recent) = each(("Today", true), ("8 Jan 2027", false))
  chat = read_barred("9:00 Ann|{heading}")
  expect log_of(chat) == ["2027-01-07T09:00 Ann"] and chat.has_recent_dates == is_recent
}

test "a weekday can be the first heading, and a date that's only quoted isn't the first date" {
  expect brief_log_of("Di 17:00|Monday|Ann 9:00|Today|Bob 9:01")
    == "03T17:00 Di, 04T09:00 Ann, 08T09:01 Bob"
  expect brief_log_of("Ann  9:00|a|2027-01-20 17:00 Deadline: report|Today|Bob  9:01|b")
    == "07T09:00 Ann, 08T09:01 Bob"
}

test "lines above the first date are left out unless that's a real heading, or if they need one" {
  (rest, problem) = each(
    ("2027-01-04 9:01 Ann|5 Jan 2027|9:02 Ann", Problem.no_date),
    ("30 Feb 2027|5 Jan 2027|9:02 Ann", :no_date),
    ("4 Jan 2027|2027-01-04 9:01 Ann: hi", :out_of_place),
  )
  expect problems_in(read_barred("9:00 Ann|{rest}"))[0] == (1, problem)
}

test "a day with a colon is a heading above the first sender, or above a message" {
  (lines, read_as) = each(
    ("Yesterday:|09:00 Ann|Today:|09:01 Bob", "07T09:00 Ann, 08T09:01 Bob"),
    ("Yesterday:|notes|09:00 Ann|Today:||09:01 Bob", "07T09:00 Ann, 08T09:01 Bob"),
    ("Jan 4|Ann|  9:00|a|Bob|  9:01|b|Today:|Cy|  9:02|c", "04T09:01 Bob, 08T09:02 Cy"),
    ("Jan 4|09:00 Ann|Jan 5:|09:01 Bob|Jan 6:|9:02 AM Cy", "05T09:01 Bob, 06T09:02 Cy"),
    ("Jan 4|Ann  9:00|a|Today|b|Bob  9:01|c", "04T09:00 Ann, 08T09:01 Bob"),
  )
  expect brief_log_of(lines).ends_with(read_as)
}

test "a day with a colon is text above a remark that only looks like a message" {
  remark = each("Lunch 12:30", "10:30 dentist", "Lunch|  12:30")
  expect brief_log_of("Jan 4|Ann  9:00 AM|Yesterday:|tests|Today:|{remark}|Bob  9:01 AM|thanks")
    == "04T09:00 Ann, 04T09:01 Bob"
}

test "a known zone, and a name in a cell of its own, are still read" {
  (rest, name) = each(
    (" UTC\tAnn", "Ann"),
    (" UTC IAN\thello", "IAN"),
    ("\tIAN\thello", "IAN"),
    (" | JO | hi", "JO"),
    (" - JO\thi", "JO"),
    (" JO: hi", "JO"),
    (" Ian\thello", "Ian"),
    (" ESTHER\thello", "ESTHER"),
    ("\t2027\thello", "2027"),
    (" 5501: hello", "5501"),
    (", 5501, hello", "5501"),
    (" 0770 090 0123", "0770 090 0123"),
  )
  date = Date.parse("2027-01-08") else panic("that's a date")
  chat = read_chat("{each("2027-01-04", "Jan 4")} 09:02:11{rest}", copied_on: date)
  expect log_of(chat) == ["2027-01-04T09:02 {name}"]
}

test "a year after the time finishes the date, whatever weekday is written" {
  chat = read_barred("{each("Mon", "Tue")} Jan  4 09:02:11 2027{each("\t", "-", ":")}Ann")
  expect log_of(chat) == ["2027-01-04T09:02 Ann"] and not chat.has_recent_dates
  expect read_barred("Wei Sun Jan 4 09:02 2027").people == ["Wei Sun"]
}

test "a year of two digits isn't in the first century, or its day a part of the name" {
  expect log_of(read_barred("Jan 4, 27 09:02 Ann")) == ["2027-01-04T09:02 Ann"]
  expect read_barred("Ann 4 Jan 27 23:58|Bob 4 Jan 27 23:59|Ann 5 Jan 27 00:01").people == []
}

const pieces: List<Text> = [
  "\n", "\n", " ", " Ann", "Bob ", ": hi", " 09:00", " 8:15 pm", "2027-01-04", "13/1/27", "é", ",",
]

test "each line that isn't blank is a heading, part of a message or reported" (picks: List<u8>) {
  pasted = picks.map(pick => pieces[pick % pieces.size]).join("")
  chat = read_chat(pasted)
  lines = read_lines(pasted.lines())
  is_listed = List.filled_by(lines.size, i => chat.skipped.any(line => line.line_number == i + 1))
  passed = List.filled_by(lines.size, i => lines[i] is :heading(_) | :name and not is_listed[i])
  expect passed.count(is_passed => is_passed) + chat.messages.size + chat.skipped.size
    == pasted.lines().count(line => not line.is_blank())
  expect Set.of(chat.messages.map(message => chat.people[message.sender])).size == chat.people.size
}
