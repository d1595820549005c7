// A line that a message only quotes, such as a log's, is left out and changes nothing else.
import test_tabs
import ../../page_helpers { open_lines, replay_draft, text_of, warnings }
import ../chat { read_chat }
import ../dates { DateOrder }
import ./helpers { brief_log_of, log_of, problems_in, read_barred }
import ./writer { Said, copy_day, day, heard_in, line_for, names, read_on, sunday }

// No two of these are written the same way, and nor are any two of the frames.
const distinct_stamps: List<Text> = [
  "<year>-<mm>-<dd> <24>:<ss>",
  "<year>-<mm>-<dd>T<24>:<ss>",
  "<year>-<mm>-<dd> <24>:<ss>Z",
  "<year>-<mm>-<dd> <24>:<ss>.250",
  "<year>-<mm>-<dd> <24>",
  "<dd>/<mm>/<year>, <24>:<ss>",
  "<d>.<mm>.<yy> <24>:<ss>",
  "<Day> <d> <Mon> <year> <24>:<ss>",
  "<Mon> <d> <24>:<ss>",
  "<mm>/<dd>/<year> <12> <AM>",
  "<24>:<ss>",
  "<24>",
  "<12> <AM>",
]

// What's round a stamp and a name, and how some text goes on from there.
const frames: List<(Text, Text)> = [
  ("<stamp> <name>", ": text"),
  ("[<stamp>] <name>", ": text"),
  ("<stamp> - <name>", ": text"),
  ("<stamp> <<name>>", " text"),
  ("<stamp>,<name>", ",text"),
  ("<stamp>\t<name>", "\ttext"),
  ("<stamp> | <name>", " | text"),
  ("<name> (<stamp>)", ": text"),
]

const log_levels: List<Text> = ["ERROR", "[main] WARN", "app.INFO"]

type TextPlace = beside | after_bar | below | nowhere

data Quote { below: u8, stamp: u8, frame: u8, source: u8 }

// Lines that are quoted.

test "a log line in a CSV's quoted cell is listed as a message's text" {
  chat = read_chat("""
    2027-01-04T09:00:00Z,Ann,"it says
    2027-01-04 08:58:00 ERROR: disk full"
    2027-01-04T09:01:00Z,Bob,ok
    """)
  expect chat.people == ["Ann", "Bob"] and problems_in(chat) == [(2, :out_of_place)]
}

test "a log line doesn't replace a copied chat that begins with a sender in another layout" {
  log = "2027-01-04 08:58:00 ERROR: disk full"
  expect brief_log_of("Builds  8:59 AM|failed|Ann|  9:00 AM|why?|Bob|  9:01 AM|it says|{log}")
    == "01T09:00 Ann, 01T09:01 Bob"
}

test "a log with more lines than the chat has messages doesn't replace it" {
  log = "2027-01-04 08:00:00 INFO: start|2027-01-04 08:00:02 ERROR: disk full|".repeat(2)
  expect brief_log_of("Ann  9:00 AM|what broke?|Bob  9:01 AM|{log}Ann  9:02 AM|thanks")
    == "01T09:00 Ann, 01T09:01 Bob, 01T09:02 Ann"
}

test "a long log with no levels doesn't replace the export that's on either side of it" {
  log = "Dec 20 08:58:00 cron: started|".repeat(5)
  expect brief_log_of("[4 Jan 2027 9:00] Ann: it says|{log}[4 Jan 2027 9:01] Bob: ok")
    == "04T09:00 Ann, 04T09:01 Bob"
}

test "a long log with no levels doesn't replace the copied chat that's on either side of it" {
  log = "Dec 20 08:58:00 cron: started|".repeat(5)
  expect brief_log_of("Ann  9:00 AM|what broke?|Bob  9:01 AM|{log}Ann  9:02 AM|thanks")
    == "01T09:00 Ann, 01T09:01 Bob, 01T09:02 Ann"
}

test "a log line that ends at its colon doesn't become a person in an export" {
  expect brief_log_of("[9:00] Ann: it says|2026-12-20 08:58:00 Traceback:|[9:01] Bob: ok")
    == "01T09:00 Ann, 01T09:01 Bob"
}

test "log lines that are written another way are all listed, and change nothing" (
  stamp_pick: u8,
  quotes: List<Quote>,
) {
  set_time_limit(120s)
  (frame, ending) = each(frames)
  place = each(TextPlace.all)
  stamp = distinct_stamps[stamp_pick % distinct_stamps.size]
  style = frame.replace("<stamp>", stamp) + match place {
    :after_bar if frame == "<stamp> <name>" => " | text"
    :beside | :after_bar => ending
    :below => "\nhello"
    :nowhere => ""
  }

  is_enclosed = place != :nowhere and each(false, true)
  var plain = List<Text>(), lines = List<Text>(), logs = List<Text>(), unleveled = 0
  for i in 0..4 {
    plain.push(line_for(Said { at: sunday + day + i * 60, name: names[i % 3] }, style))
    lines.push(plain[i])
    for quote in quotes.filter(quote => quote.below % (if is_enclosed { 3 } else { 4 }) == i) {
      (log_frame, log_ending) = frames[quote.frame % frames.size]
      log_stamp = distinct_stamps[quote.stamp % distinct_stamps.size]
      if (log_frame, log_stamp) == (frame, stamp) { continue }

      // Once a log has more lines, only its level or its place shows that it isn't the chat.
      // Someone who is in the chat may vary a little in how their messages are dated.
      sources = log_levels
        + if unleveled == 3 { [] } else if log_frame == frame { ["cron"] } else { ["cron", "Ann"] }
      source = sources[quote.source % sources.size]
      if not log_levels.has(source) and not (is_enclosed and log_frame != frame) { unleveled += 1 }
      logged = Said { at: sunday - 14 * day + Int(quote.source) * 300, name: source }
      logs.push(line_for(logged, log_frame.replace("<stamp>", log_stamp) + log_ending))
      lines.push(logs[logs.size - 1])
    }
  }

  (chat, expected) = (read_on(lines.join("\n"), copy_day), read_on(plain.join("\n"), copy_day))
  expect heard_in(chat) == heard_in(expected) and chat.messages.size == 4
  expect chat.skipped.map(line => line.text).filter(text => text != "hello") == logs
}

test "a log line that's quoted in an export is listed, and gives nobody its date" with test_tabs {
  (heading, number, date) = each(("", 3, "Day 1"), ("Today|", 4, "Fri 8 Jan"))
  tab = open_lines(
    "{heading}[9:00 AM] Ann: what broke?|[9:01 AM] Bob: it says|"
      + "2026-12-20 08:58:00 ERROR: disk full|[9:02 AM] Ann: thanks"
  )
  if heading != "" { tab.type("Copied on", "2027-01-08") }
  expect warnings(tab) == ["Line {number}"]
  expect replay_draft(tab) == ["{date}, 09:00 · Ann", "{date}, 09:01 · Bob", "{date}, 09:02 · Ann"]
  expect text_of(tab, ".storm h2") == "Duet, 3 messages"
}

test "a log line doesn't join a dated export's storm" with test_tabs {
  tab = open_lines(
    "[13/12/2026, 09:00:05] Ann: it says|2026-12-13 08:58:00 ERROR: disk full|"
      + "[13/12/2026, 09:01:10] Bob: ok"
  )
  expect warnings(tab) == ["Line 2"]
  expect replay_draft(tab) == ["Sun 13 Dec, 09:00 · Ann", "Sun 13 Dec, 09:01 · Bob"]
  expect text_of(tab, ".storm h2") == "Duet, 2 messages"
}

// A quoted line's date.

test "a dated line that's quoted below a sender doesn't have the real messages left out" {
  chat = read_chat(
    "4 Jan 2027\nAnn  9:02 AM\n2027-01-08 17:00 Deadline: report\nok?\n" + "Bob  9:03 AM\nok"
  )
  expect log_of(chat) == ["2027-01-04T09:02 Ann", "2027-01-04T09:03 Bob"]
}

test "a dated line that's quoted in someone's text doesn't give the paste dates" {
  chat = read_barred("Ann  9:02 AM|hi|8/1/2027 17:00 Deadline: report|Bob  9:03 AM|ok")
  expect log_of(chat) == ["1970-01-01T09:02 Ann", "1970-01-01T09:03 Bob"]
  expect not chat.has_dates and chat.date_order is none
}

test "a log line with no colon has no say in the order of day and month, though a notice has" {
  (line, order) = each(
    ("20/12/2026 08:58:00 starting up", DateOrder.month_first),
    ("[20/12/26, 8:58] Ann added Bob", :day_first),
  )
  expect read_barred("[1/4/27, 9:00] Ann: it says|{line}|[1/4/27, 9:01] Bob: ok").date_order
    == order
}

// Lines that differ, but aren't quoted.

test "a list with only dates, times and names may mix its formats" {
  lines = "2027-01-04 09:00 Ann|2027-01-04 09:01 Bob|[1/4/27, 9:02:11 AM] Cy|09:03,Di,"
  expect brief_log_of("{lines}|4 Jan 2027 09:04:00Z ERROR")
    == "04T09:00 Ann, 04T09:01 Bob, 04T09:02 Cy, 04T09:03 Di, 04T09:04 ERROR"
}

test "in a list, milliseconds aren't text, and every date has a say in their order" {
  expect read_barred("Ann 2027-01-04 09:00|Bob 2027-01-04 09:01|Cy 4 Jan 2027 09:02:00,250").people
    == ["Ann", "Bob", "Cy"]
  expect read_barred("4/1/27 09:00 Ann|4/1/27 09:01 Bob|Cy 13/1/27 09:02").date_order == :day_first
}

test "an export's messages may differ in their dates, their fractions and their names' marks" {
  lines = each(
    "2027-01-04 09:00 Ann: a|09:01 Bob: b|09:02 Ann: c|09:03 Cy: d",
    "[Jan 4 9:00] Cy: a|[Today 9:01] Ann: b|[Today 9:02] Ann: c|[Yesterday 9:03] Bob: d",
    "09:00:00.25Z,Ann,a|09:01:00Z,Ann,b|10:02:00.5+01:00,Bob,c|09:03:00.75Z,\"Lee, Cy\",d",
    "[9:00] Ann: a|[9:01] Ann: b|[9:02] ~ Bob: c|[9:03] -Cy-: d",
    "[9:00] Ann: a|9:01 Bob: b|9:02 - Cy: c|9:03,Ann,d",
    "Ann    9:00: a|Robert 9:01: b|Cy     9:02: c",
    "Ann\t\t9:00\ta|Robertson\t9:01\tb|Cy\t\t9:02\tc",
  )
  chat = read_barred(lines)
  expect chat.skipped == [] and chat.people.size == 3
}
