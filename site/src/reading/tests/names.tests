// A line gives its sender's whole name, or else is left out.
import ../chat { read_chat }
import ../passes { read_lines }
import ./helpers { brief_log_of, log_of, problems_in, read_barred, read_line }
import ./writer {
  Said, day, heard_in, layouts, line_for, names, read_back, recent_styles, stamp_styles, style_for,
  sunday,
}

fn name_in(line: Str) -> Text? {
  :stamped(stamp) = read_line(line) else return none
  stamp.name
}

// The page needn't understand these, but it mustn't make people of them.
const foreign_stamps: List<Text> = [
  "<year><mm><dd> <24>",
  "<d> janv. <year> <24>",
  "<d>. Januar <year> <24>",
  "<year>年1月<d>日 <24>",
  "<year>/1/<d> 下午<12>",
  "<dd>.<mm>.<yy> um <24>",
  "<dd><Mon><year> <24>",
]

// In some layouts, these can't be told from the rest of the line.
const awkward_names: List<Text> = [
  "Sun", "Friday", "Am Lee", "pm-bot", "Lee,Ann", "+44 7700 900123", "+1 555 0100", "Kim to",
  "Ann Today", "Bot 2.0", "555-010-0123", "One Two Three Four Five Six",
]

// Where a name begins and ends.

test "the sender is found before or after the time, and the message's text is dropped" {
  line = each(
    "09:02 Mary Ann",
    "2027-01-04T09:02:11Z,Mary Ann,hello",
    "\"2027-01-04 09:02\",\"Mary Ann\",\"hello\"",
    "2027-01-04\t09:02\tMary  Ann\thello",
    "\u{200e}[04/01/2027, 09:02:11] ~\u{202f}Mary Ann: lunch at 12:30?",
    "1/4/27, 9:02\u{202f}AM - Mary Ann: hello",
    "[09:02] <Mary Ann> hello",
    "Mary Ann  9:02 AM",
    "Mary Ann: 9:02",
    "Mary Ann (9:02 AM): hello",
    "Mary Ann — Jan 4, 2027 at 9:02 AM",
  )
  expect name_in(line) == "Mary Ann"
}

test "a sender may be a phone number, or have a comma, brackets or another script" {
  name = each("+44 7700 900123", "Okafor, Ada", "Sam (Legal)", "美咲", "June")
  expect name_in("[04/01/2027, 09:02] {name}: hello") == name
}

test "a cell is the sender's whole name, whatever it has inside" {
  expect name_in(`2027-01-04T09:02:11Z,"Lee, Ann"`) == "Lee, Ann"
  expect name_in(`09:02,"Lee,Ann; ""Nan""",hello`) == `Lee,Ann; "Nan"`
  expect name_in("09:02\tAnn | HR\thello") == "Ann | HR"
  expect name_in("[09:02] <ann|work> hello") == "ann|work"
  expect name_in("09:02 Ann <ann@example.com>: hello") == "Ann <ann@example.com>"
  expect name_in("2027-01-04T09:02+01:00,Ann") == "Ann"
}

test "a line has no sender if it's unclear where the name begins or ends" {
  line = each(
    "09:02,Lee, Ann",
    `09:02,"Lee, Ann`,
    "09:02,,hello",
    `09:02,"",hello`,
    "17,Ann,09:02",
    "17 | Ann | 09:02",
    "17\tAnn\t09:02",
    "09:02 NZDT,Ann",
    "[09:02 NZDT] Ann: hello",
    "09:02 Ann 2027-01-04",
    "9:00-10:00 Ann",
    "9:00 - 10:00 Ann",
    "09:02:11+99:00,Ann",
  )
  expect read_line(line) is :unread(_) | :other
}

test "a sentence that mentions a time has no sender" {
  expect read_line(each("see you at 10:30", "at 10:30", "the 10:30 is off")) is :unread(:sentence)
  expect read_line("10:30") is :lone_time(_) and read_line("hello") == :other
}

test "no text around a time makes a blank name or a panic" (before: Text, after: Text) {
  middle = each("9:02", "09:02:11", "4 Jan 2027 9:02 pm")
  expect name_in(before + middle + after) != ""
}

test "a full-width colon ends a name" {
  expect read_chat("09:02 美咲：おはよう\n09:03 美咲：います？").people == ["美咲"]
}

test "people who share a surname in CSV stay apart" {
  people: List<Text> = ["Lee, Ann", "Lee, Bob", "Ray, Cy"]
  pasted = people.map(name => "2027-01-04T09:02:11Z,\"{name}\"").join("\n")
  expect read_chat(pasted).people == people
}

test "a bar ends a name only if every line has one" {
  expect read_chat("9:00 Ann | hi\n9:01 Bob | note: hi").people == ["Ann", "Bob"]
  chat = read_chat("9:00 Ann | HR: hi\n9:01 Ann | IT: hi\n9:02 Bob: hi\n9:03 Ann | HR")
  expect chat.people == ["Ann | HR", "Ann | IT", "Bob"] and problems_in(chat) == [(4, :no_stamp)]
}

test "an awkward name comes back whole, with its time, or its line is listed as left out" {
  set_time_limit(120s)
  style = style_for(each(layouts), each(stamp_styles + recent_styles))
  for name in awkward_names {
    thread = [Said { at: sunday, name: "Bob" }, Said { at: sunday + day / 2, name }]
    chat = read_back(thread, style)
    if chat.skipped.is_empty() {
      expect heard_in(chat) == thread
    } else {
      expect heard_in(chat) == thread[..1] and chat.skipped.map(line => line.line_number) == [2]
    }
  }
}

// Empty cells.

test "a line has no sender if its cell is empty where another line's is filled" {
  expect read_lines(["09:01\tAnn", "09:02\t\thello"]).lines[1] is :unread(_)
}

test "a cell after the time is passed over if it's empty on every line" {
  chat = read_chat("09:02\t\tAnn\n09:03\t\tBob")
  expect log_of(chat) == ["1970-01-01T09:02 Ann", "1970-01-01T09:03 Bob"]
}

test "a cell that some line fills isn't passed over on the others" {
  chat = read_chat("09:02\tAnn\thi\n09:03\t\thello\n09:04\tBob\thi")
  expect chat.people == ["Ann", "Bob"] and problems_in(chat) == [(2, :no_stamp)]
}

test "a line that's typed with no tabs doesn't fill the empty cell" {
  expect read_chat("09:02\t\tAnn\n09:03\t\tBob\n09:04 Cy").people == ["Ann", "Bob", "Cy"]
}

test "columns that are empty on every line change nothing, even if a sender is missing" (
  rows: List<u8?>,
  stamp: u8,
) {
  spare = each("\t", "\t ", "\t\"\"").repeat(each(1, 2, 3))
  style = "{stamp_styles[stamp % stamp_styles.size]}{spare}\t<name>{each("", "\thello", "\t\thi")}"
  var thread = List<Said>(), lines = List<Text>(), missing = List<Int>()
  for i, row in [some(stamp)] + rows {
    said = Said {
      at: sunday + day + i * 60,
      name: row.map(pick => names[pick % names.size]) else "",
    }

    lines.push(line_for(said, style))
    if row is none { missing.push(i + 1) } else { thread.push(said) }
  }

  chat = read_chat(lines.join("\n"), order: :day_first)
  expect heard_in(chat) == thread
  expect chat.skipped.map(line => line.line_number) == missing
}

// Names that are next to a date.

test "a phone number after a time isn't its date" {
  expect name_in("09:02 555-010-0123: hello") == "555-010-0123"
}

test "a day that isn't a date doesn't become part of a name" {
  pasted = each(
    "Ann — yesterday 23:59\nAnn — today 0:01",
    "Ann, Mon 23:59\nAnn, Tue 0:01",
    "[Mon 9:02] Ann: hi\n[Mon 9:03] Bob: hi",
  )
  expect problems_in(read_chat(pasted)) == [(1, :no_stamp), (2, :no_stamp)]
}

test "no part of a date or a time is taken for a sender" {
  pasted = each(
    "04-Jan-2027 09:02,Ann\n04-Jan-2027 09:03,Bob",
    "13/1/27, 11:59 a. m. - Ann: hola\n13/1/27, 12:01 p. m. - Bob: hola",
    "Ann, Jan. 4, 2027, 11:59 p.m.\nBob, Jan. 5, 2027, 12:01 a.m.",
    "[2027-01-04 09:02 EST] Ann: hi\n[2027-01-04 06:03 PST] Bob: hi",
  )
  chat = read_chat(pasted)
  expect chat.people == ["Ann", "Bob"]
  expect 0 < chat.messages[1].at - chat.messages[0].at <= 120
}

test "a line with an unfamiliar date comes back whole, or is listed as left out" {
  style = style_for(each(layouts), each(foreign_stamps))
  for name in names {
    thread = [Said { at: sunday + day + 13 * 3600, name }]
    chat = read_back(thread, style)
    expect heard_in(chat) == thread[..1 - chat.skipped.size]
  }
}

// Surnames that could be weekdays.

test "on its own, a line's weekday goes with its date, unless it's in the name's cell" {
  expect name_in("Wei Sun 2027-01-03 09:02") == "Wei"
  expect name_in("Wei Sun 2027-01-04 09:02") == "Wei Sun"
  expect name_in("Wei Sun 00:00, 03/01/2027") == "Wei Sun"
  expect name_in(each(`"Wei Sun" `, "Wei Sun,", "Wei Sun\t") + "2027-01-03 09:02") == "Wei Sun"
  expect name_in("Wei\tSun\t2027-01-03\t09:02") == "Wei"
}

test "a surname isn't taken for a weekday, even on that day" {
  date = each("2027-01-04 ", "2027-01-03 ", "")
  chat = read_chat("Wei Sun {date}09:02\n".repeat(each(1, 5)) + "Wei {date}09:03\nBob {date}09:04")
  expect chat.people == ["Wei Sun", "Wei", "Bob"]
}

test "a weekday has to fit the date in the order that was chosen" {
  expect read_chat("Wei Sun 8/1/27 09:02", order: :day_first).people == ["Wei Sun"]
}

test "a remark that has a date doesn't turn everyone's weekdays into surnames" {
  chat =
    read_chat("Ann Mon 4 Jan 2027 9:00\nit's due 8 Jan 2027 17:00 sharp\nAnn Tue 5 Jan 2027 9:00")
  expect log_of(chat) == ["2027-01-04T09:00 Ann", "2027-01-05T09:00 Ann"]
}

test "a surname before Today isn't a weekday, and a weekday doesn't change a sender's look" {
  chat = read_barred(
    "Ann — Monday, Jan 4 at 9:02|hi|Bob — Tuesday, Jan 5 at 9:02|hi|Joe Friday — Today at 9:02|hi"
  )
  expect chat.people == ["Ann", "Bob", "Joe Friday"]
  expect read_barred("Joe Friday Today 9:02").people == ["Joe Friday"]
}

test "a weekday that's set off from the name goes with its recent date, though others have none" {
  gap = each(" — ", "  ")
  expect brief_log_of("Ann{gap}Tue, Jan 4 at 9:02|hi|Bob{gap}Jan 5 at 9:03|ok")
    == "04T09:02 Ann, 05T09:03 Bob"
}
