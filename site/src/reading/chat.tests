import ./tests/helpers { brief_log_of, log_of, problems_in, read_barred }

test "messages come out in their pasted order, and a name's case doesn't matter" {
  chat = read_chat("2027-01-05 09:00 Zoë\r\n\r\n2027-01-04 10:00 Bob\r\n2027-01-04 10:00 ZOË")
  expect log_of(chat) == ["2027-01-05T09:00 Zoë", "2027-01-04T10:00 Bob", "2027-01-04T10:00 Zoë"]
  expect chat.people == ["Zoë", "Bob"] and chat.skipped.is_empty()
}

test "a file whose lines end in a carriage return alone has a message on each" {
  expect read_chat("09:02,Ann,hi\r09:03,Bob,hi\r09:04,Cy,hi").people == ["Ann", "Bob", "Cy"]
}

test "an invisible mark or a thin space doesn't make a new person" {
  chat = read_chat("12:58 Ann\n12:59 \u{2068}Ann\u{2069}\n1:00\u{2009}PM Ann\n13:01 Ann\u{200b}")
  expect chat.people == ["Ann"] and log_of(chat)[2] == "1970-01-01T13:00 Ann"
}

test "a full-width colon ends a name" {
  expect read_chat("09:02 美咲：おはよう\n09:03 美咲：います？").people == ["美咲"]
}

test "people who share a surname in CSV stay apart" {
  names: List<Text> = ["Lee, Ann", "Lee, Bob", "Ray, Cy"]
  expect read_chat(names.map(name => "2027-01-04T09:02:11Z,\"{name}\"").join("\n")).people == names
}

test "a surname isn't taken for a weekday, even on that day" {
  date = each("2027-01-04 ", "2027-01-03 ", "")
  chat = read_chat("Wei Sun {date}09:02\n".repeat(each(1, 5)) + "Wei {date}09:03\nBob {date}09:04")
  expect chat.people == ["Wei Sun", "Wei", "Bob"]
}

test "a weekday has to fit the date in the order that was chosen" {
  expect read_chat("Wei Sun 8/1/27 09:02", order: :day_first).people == ["Wei Sun"]
}

test "a remark that has a date doesn't turn everyone's weekdays into surnames" {
  chat =
    read_chat("Ann Mon 4 Jan 2027 9:00\nit's due 8 Jan 2027 17:00 sharp\nAnn Tue 5 Jan 2027 9:00")
  expect log_of(chat) == ["2027-01-04T09:00 Ann", "2027-01-05T09:00 Ann"]
}

test "a day that isn't a date doesn't become part of a name" {
  pasted = each(
    "Ann — yesterday 23:59\nAnn — today 0:01",
    "Ann, Mon 23:59\nAnn, Tue 0:01",
    "[Mon 9:02] Ann: hi\n[Mon 9:03] Bob: hi",
  )
  expect problems_in(read_chat(pasted)) == [(1, :no_stamp), (2, :no_stamp)]
}

test "no part of a date or a time is taken for a sender" {
  pasted = each(
    "04-Jan-2027 09:02,Ann\n04-Jan-2027 09:03,Bob",
    "13/1/27, 11:59 a. m. - Ann: hola\n13/1/27, 12:01 p. m. - Bob: hola",
    "Ann, Jan. 4, 2027, 11:59 p.m.\nBob, Jan. 5, 2027, 12:01 a.m.",
    "[2027-01-04 09:02 EST] Ann: hi\n[2027-01-04 06:03 PST] Bob: hi",
  )
  chat = read_chat(pasted)
  expect chat.people == ["Ann", "Bob"]
  expect 0 < chat.messages[1].at - chat.messages[0].at <= 120
}

test "a bar ends a name only if every line has one" {
  expect read_chat("9:00 Ann | hi\n9:01 Bob | note: hi").people == ["Ann", "Bob"]
  chat = read_chat("9:00 Ann | HR: hi\n9:01 Ann | IT: hi\n9:02 Bob: hi\n9:03 Ann | HR")
  expect chat.people == ["Ann | HR", "Ann | IT", "Bob"] and problems_in(chat) == [(4, :no_stamp)]
}

test "a cell after the time is passed over if it's empty on every line" {
  chat = read_chat("09:02\t\tAnn\n09:03\t\tBob")
  expect log_of(chat) == ["1970-01-01T09:02 Ann", "1970-01-01T09:03 Bob"]
}

test "a cell that some line fills isn't passed over on the others" {
  chat = read_chat("09:02\tAnn\thi\n09:03\t\thello\n09:04\tBob\thi")
  expect chat.people == ["Ann", "Bob"] and problems_in(chat) == [(2, :no_stamp)]
}

test "a line that's typed with no tabs doesn't fill the empty cell" {
  expect read_chat("09:02\t\tAnn\n09:03\t\tBob\n09:04 Cy").people == ["Ann", "Bob", "Cy"]
}

test "a surname before Today isn't a weekday, and a weekday doesn't change a sender's look" {
  chat = read_barred(
    "Ann — Monday, Jan 4 at 9:02|hi|Bob — Tuesday, Jan 5 at 9:02|hi|Joe Friday — Today at 9:02|hi"
  )
  expect chat.people == ["Ann", "Bob", "Joe Friday"]
  expect read_barred("Joe Friday Today 9:02").people == ["Joe Friday"]
}

test "a weekday that's set off from the name goes with its recent date, though others have none" {
  gap = each(" — ", "  ")
  expect brief_log_of("Ann{gap}Tue, Jan 4 at 9:02|hi|Bob{gap}Jan 5 at 9:03|ok")
    == "04T09:02 Ann, 05T09:03 Bob"
}

const pieces: List<Text> = [
  "\n", "\n", " ", " Ann", "Bob ", ": hi", " 09:00", " 8:15 pm", "2027-01-04", "13/1/27", "é", ",",
]

test "each line that isn't blank is a heading, part of a message or reported" (picks: List<u8>) {
  pasted = picks.map(pick => pieces[pick % pieces.size]).join("")
  chat = read_chat(pasted)
  lines = read_lines(pasted.lines())
  is_listed = List.filled_by(lines.size, i => chat.skipped.any(line => line.line_number == i + 1))
  passed = List.filled_by(lines.size, i => lines[i] is :heading(_) | :name and not is_listed[i])
  expect passed.count(is_passed => is_passed) + chat.messages.size + chat.skipped.size
    == pasted.lines().count(line => not line.is_blank())
  expect Set.of(chat.messages.map(message => chat.people[message.sender])).size == chat.people.size
}
