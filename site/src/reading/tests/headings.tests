// A date or a weekday on a line by itself begins a day, unless it was something that was said.
import test_tabs
import time { Date }
import ../../page_helpers { field, left_out, open_lines, replay_draft, span_in, text_of }
import ../chat { read_chat }
import ../headings { Heading }
import ../skipped { Problem }
import ./helpers { brief_log_of, log_of, problems_in, read_barred, read_line }
import ./writer {
  Post, Said, bylines, copy_day, day, heading_styles, heard_in, line_for, names, read_on, sunday,
  thread_of, with_text_below,
}

const rules: List<Text> = ["", " --- ", " === ", "**", " ─── "]

data Gap { days: u8, minutes: u16 }

// A label in a message's text, such as "Yesterday:", and what's written below it.
data Label { style: u8, marks: u8, item: u8 }

// Headings.

test "a date by itself is a heading" {
  expect read_line("--- Monday, 4 January 2027 ---")
    == :heading(Heading { date: :plain(2027, 1, 4), weekday: 1 })
  expect read_line(each("due on 2027-01-04", "555-010-0123", "today", "sat")) == :other
  expect read_line(" \t ") == :blank
}

test "a heading dates the lines below it" {
  chat = read_chat("Cy 8:00\n4 Jan 2027\nAnn 5:00 PM\nhello\n6 Jan 2027\nBob 9:00\n10:30 works")
  expect log_of(chat) == ["2027-01-03T08:00 Cy", "2027-01-04T17:00 Ann", "2027-01-06T09:00 Bob"]
  expect problems_in(chat) == [(4, :no_stamp), (7, :out_of_place)]
}

test "lines under an unreadable heading aren't put on the day before" {
  chat = read_chat("4 Jan 2027\n9:00 Ann\n{each("32 Jan", "30 Feb 2027", "Tuesday 5/1")}\n9:01 Bob")
  expect problems_in(chat) == [(3, :bad_date), (4, :no_date)]
}

test "a heading with no year starts a day, and a message that's just a number doesn't" {
  number = each("3.5", "1/4")
  chat = read_barred("Monday, January 4th|Ann 9:00|{number}|Bob 9:01|Tuesday, January 5th|Ann 9:02")
  expect log_of(chat) == ["2027-01-04T09:00 Ann", "2027-01-04T09:01 Bob", "2027-01-05T09:02 Ann"]
  expect problems_in(chat) == [(3, :no_stamp)]
}

test "messages under different days' headings are that many days apart" {
  (first, second, days) = each(
    ("Yesterday", "Today", 1),
    ("2027.01.04 Monday", "2027.01.05 Tuesday", 1),
    ("Friday, January 8th", "Monday, January 11th", 3),
    ("26 Feb", "29 Feb", 3),
    ("4 Jan", "4 Jan", 0),
  )
  chat = read_barred("{first}|Ann 9:02|{second}|Bob 9:03", copied_on: "2028-03-01")
  expect chat.messages[1].at - chat.messages[0].at == days * 86_400 + 60
}

test "a paste with only weekday headings keeps its numbered days" {
  chat = read_barred("Monday|Ann 9:02|Wednesday|Bob 9:03")
  expect log_of(chat) == ["1970-01-01T09:02 Ann", "1970-01-03T09:03 Bob"]
  expect not chat.has_dates and not chat.has_recent_dates
}

test "every pause between days' headings is as long as it really was" (gaps: List<Gap>, start: u8) {
  (style, rule) = (each(heading_styles), each(rules))
  has_day = style != "<Day>"
  var midnight = sunday + Int(start) * day, times = List<Int>(), pasted = ""
  for gap in gaps {
    midnight += (1 + Int(gap.days) % if has_day { 60 } else { 7 }) * day

    // A date with no year is within a year of the copy.
    is_yearless = has_day and not style.contains("<year>")
    if is_yearless and times.first() is some(first) and midnight - first > 364 * day { break }
    said = Said { at: midnight + Int(gap.minutes) * 60 % day, name: "Ann" }
    times.push(said.at)
    pasted.add(line_for(said, "{rule}{style}{rule}\n<24> <name>\n"))
  }

  heard = read_on(pasted, times.last() else sunday).messages
  expect heard.map(message => message.at - heard[0].at) == times.map(at => at - times[0])
}

test "weekdays alone still number the days, and lone times still need a sender's text"
    with test_tabs {
  tab = open_lines("Monday|Ann 9:02|Wednesday|Bob 9:03")
  expect span_in(tab) == "Day 1, 09:02 and Day 3, 09:03." and not tab.is_visible("Copied on")
  tab.type(field, "09:02 Ann\n09:03\n09:04 Bob")
  expect left_out(tab) == ["Line 2"]
  tab.type(field, "Ann\n9:02\nBob\n9:03")
  expect tab.is_disabled("Make the weather")
}

// Messages above the first heading.

test "messages above the first heading end on the day before it, and are timed among themselves" {
  (lines, read_as) = each(
    ("17:00 Ann|9:00 Bob|8:55 Cy", "02T17:00 Ann, 03T09:00 Bob, 03T08:55 Cy"),
    ("12:59 Ann|1:01 Bob", "03T12:59 Ann, 03T13:01 Bob"),
    ("Ann  11:58 PM|a|12:01|b", "02T23:58 Ann, 03T00:01 Ann"),
    // The latest isn't the last.
    ("12:30 Ann|3:30 Ann|6:30 Ann|9:30 Ann|12:02 Bob|11:59 Cy", "03T00:02 Bob, 02T23:59 Cy"),
  )
  expect brief_log_of("{lines}|Jan 4").ends_with(read_as)
}

test "messages above the first heading depend on the day of the copy just if it does" {
  (heading, is_recent) = each(("Today", true), ("8 Jan 2027", false))
  chat = read_barred("9:00 Ann|{heading}")
  expect log_of(chat) == ["2027-01-07T09:00 Ann"] and chat.has_recent_dates == is_recent
}

test "a weekday can be the first heading, and a date that's only quoted isn't the first date" {
  expect brief_log_of("Di 17:00|Monday|Ann 9:00|Today|Bob 9:01")
    == "03T17:00 Di, 04T09:00 Ann, 08T09:01 Bob"
  expect brief_log_of("Ann  9:00|a|2027-01-20 17:00 Deadline: report|Today|Bob  9:01|b")
    == "07T09:00 Ann, 08T09:01 Bob"
}

test "lines above the first date are left out unless that's a real heading, or if they need one" {
  (rest, problem) = each(
    ("2027-01-04 9:01 Ann|5 Jan 2027|9:02 Ann", Problem.no_date),
    ("30 Feb 2027|5 Jan 2027|9:02 Ann", :no_date),
    ("4 Jan 2027|2027-01-04 9:01 Ann: hi", :out_of_place),
  )
  expect problems_in(read_barred("9:00 Ann|{rest}"))[0] == (1, problem)
}

test "a copy may begin in the middle of a day" with test_tabs {
  tab = open_lines("Di 17:00|Monday, January 4th|Ann 9:02|Wednesday|Bob 9:03|Today|Cy 9:04")
  tab.type("Copied on", "2027-01-08")
  expect replay_draft(tab) == [
    "Sun 3 Jan, 17:00 · Di",
    "Mon 4 Jan, 09:02 · Ann",
    "Wed 6 Jan, 09:03 · Bob",
    "Fri 8 Jan, 09:04 · Cy",
  ]
}

// Days in a message's text.

test "a date or a phone number that someone sent doesn't begin a day" {
  reply = each("Jan 15", "15/01/2027", "555-010-0123")
  chat = read_chat("Ann  9:02 AM\nWell?\nBob  9:03 AM\n{reply}\nAnn  9:04 AM\nok")
  expect log_of(chat) == ["1970-01-01T09:02 Ann", "1970-01-01T09:03 Bob", "1970-01-01T09:04 Ann"]
}

test "below a message's text, Today begins a day, but a weekday alone is more text" {
  (line, date) = each(("Today", "2027-01-08"), ("Monday", "2027-01-07"))
  chat = read_barred("Yesterday|Ann  9:02 AM|I can do|{line}|Bob  9:03 AM|ok")
  expect log_of(chat) == ["2027-01-07T09:02 Ann", "{date}T09:03 Bob"]
}

test "a heading below a time that's only text still begins a day" {
  text = each("9:03", "hi|3:00")
  expect brief_log_of("4 Jan 2027|Ann  9:02|{text}|6 Jan 2027|Bob  9:07|ok")
    == "04T09:02 Ann, 06T09:07 Bob"
}

test "a message that begins with a day or a date changes nothing" (posts: List<Post>) {
  friday = Said { at: sunday + 12 * day, name: "" }
  replies =
    heading_styles.map(style => line_for(friday, style)) + ["Today", "1.2.10", "555-010-0123"]
  answers =
    posts.map(post => if post.place == :last { Post { ..post, place: :first } } else { post })
  chat = read_chat(with_text_below(answers, each(bylines), replies), order: :day_first)
  expect heard_in(chat) == thread_of(posts)
}

// Days that end in a colon.

test "a day with a colon is a heading above the first sender, or above a message" {
  (lines, read_as) = each(
    ("Yesterday:|09:00 Ann|Today:|09:01 Bob", "07T09:00 Ann, 08T09:01 Bob"),
    ("Yesterday:|notes|09:00 Ann|Today:||09:01 Bob", "07T09:00 Ann, 08T09:01 Bob"),
    ("Jan 4|Ann|  9:00|a|Bob|  9:01|b|Today:|Cy|  9:02|c", "04T09:01 Bob, 08T09:02 Cy"),
    ("Jan 4|09:00 Ann|Jan 5:|09:01 Bob|Jan 6:|9:02 AM Cy", "05T09:01 Bob, 06T09:02 Cy"),
    ("Jan 4|Ann  9:00|a|Today|b|Bob  9:01|c", "04T09:00 Ann, 08T09:01 Bob"),
  )
  expect brief_log_of(lines).ends_with(read_as)
}

test "a day with a colon is text above a remark that only looks like a message" {
  remark = each("Lunch 12:30", "10:30 dentist", "Lunch|  12:30")
  expect brief_log_of("Jan 4|Ann  9:00 AM|Yesterday:|tests|Today:|{remark}|Bob  9:01 AM|thanks")
    == "04T09:00 Ann, 04T09:01 Bob"
}

test "days that label parts of a message change nothing, and are listed" (
  first: List<Label>,
  second: List<Label>,
) {
  byline = each(bylines + ["[<24>] <name>: stand-up", "<year>-<mm>-<dd> <24> <name>: stand-up"])
  days = heading_styles + ["Today", "Yesterday", "TODAY"]
  frames_of_day = ["<day>:", "**<day>:**", "*<day>*:", "- <day>: ", "<day>："]
  items = ["tests", "\ntests", "see you at 10:30\nok", "- docs\n- more docs"]
  thread = List.filled_by(3, i => Said { at: sunday + day + i * 60, name: names[i] })
  var lines: List<Text> = ["4 January 2027"], labels = List<Text>()
  for i, said in thread {
    lines.push(line_for(said, byline))
    for label in [first, second].get(i) else [] {
      style = frames_of_day[label.marks % 5].replace("<day>", days[label.style % days.size])
      labels.push(line_for(Said { at: copy_day - Int(label.item) * day, name: "" }, style))
      lines.extend([labels[labels.size - 1], items[label.item % items.size]])
    }
  }

  chat =
    read_chat(lines.join("\n"), order: :day_first, copied_on: Date.from_day_number(copy_day / day))
  expect heard_in(chat) == thread
  expect chat.skipped.map(line => line.text).filter(text => labels.has(text)) == labels
}

test "a stand-up's Yesterday and Today are its text, and don't move the reply" with test_tabs {
  tab = open_lines(
    "Monday, January 4th|Ann  9:00 AM|Yesterday:|tests|Today:|docs|Bob  9:01 AM|thanks"
  )
  tab.type("Copied on", "2027-01-08")
  expect left_out(tab) == [3, 4, 5, 6, 8].map(number => "Line {number}")
  expect replay_draft(tab) == ["Mon 4 Jan, 09:00 · Ann", "Mon 4 Jan, 09:01 · Bob"]
  expect text_of(tab, ".storm h2") == "Duet, 2 messages"
}
