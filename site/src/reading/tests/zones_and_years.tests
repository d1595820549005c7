// A zone or a year is read with its time or its date, and doesn't become a sender.
import test_tabs
import time { Date }
import ../../page_helpers { field, open_lines, replay_draft, text_of, warnings }
import ../chat { read_chat }
import ./helpers { log_of, problems_in, read_barred }
import ./writer { Said, day, heard_in, line_for, read_back, sunday }

// Each has a full date and a time. The page has to understand the first kind, but not the second.
const late_year_stamps: List<Text> = [
  "<Day> <Mon> <d> <24>:<ss> <year>",
  "<Day> <Mon> <dd> <24>:<ss> UTC <year>",
  "<d> <Month> <12> <AM> <year>",
  "<Mon> <d>, <12> <AM>, <year>",
  "<dd>/<mm> <24> <year>",
  "<Mon> <d>, <yy> <24>",
]

const odd_stamps: List<Text> = [
  "<Day> <Mon> <d> <24>:<ss> IST <year>",
  "<Day> <Mon> <d> <24>:<ss> <year> +0100",
  "<Day> <Mon> <d> <24>:<ss> <year> UTC",
  "<Mon> <d> <24> <yy>",
  "<d> <Mon> <yy> <24>",
  "<d>. <Mon> <yy>, <24>",
  "<d> <Mon> '<yy> <24>",
  "<Mon> <d> '<yy> <24>",
  "<d>th of <Month> <yy> <24>",
  "<d>th of <Month> <year> <24>",
  "<year> <Mon> <d> <24>",
  "<year>, <d> <Mon> <24>",
  "<Mon>-<d>-<yy> <24>",
  "<Mon>-<d>-<year> <24>",
  "<dd><Mon><yy> <24>",
  "<dd>/<mm> <year> <24>",
  "<dd> <mm> <year> <24>",
  "<dd> <mm> <yy> <24>",
  "<d> janv. <yy> <24>",
  "<d>. Januar <yy> <24>",
  "<year>. <mm>. <dd>. <24>",
  "<24> <d> <Mon> <yy>",
  "<24> <Mon> <d> <yy>",
  "<24> <dd>/<mm> <year>",
  "<24> <year> <Mon> <d>",
]

const unknown_zones: List<Text> = [
  " IST", " ET", " CHADT", " Z", " +03", " (IST)", " America/New_York", " Etc/GMT+5",
  " America/Argentina/Buenos_Aires", " +0530 IST", "+01:00[Europe/Paris]",
]

const bare_layouts: List<Text> = [
  "<stamp> <name>", "<stamp> - <name>", "[<stamp>] <name>", "<name> <stamp>", "<name>, <stamp>",
  "<name>\t<stamp>", "<name> (<stamp>)", "<stamp>: <name>", `"<stamp>",<quoted>`,
]

const cell_layouts: List<Text> = [
  "<stamp>\t<name>", "<stamp> | <name>", "<stamp>|<name>", "<stamp>,<name>", "[<stamp>]\t<name>",
]

// Returns the lines that neither come back exactly nor are listed, and how many are listed.
fn misread_in(style: Str, start: u32) -> (List<Text>, Int) {
  first = sunday + (Int(start % 20_000) - 5000) * day + Int(start % 1440) * 60
  thread =
    List.filled_by(3, i => Said { at: first + i * 13 * 3600, name: ["Ann", "Bob Ray"][i % 2] })
  chat = read_back(thread, style)
  kept = List.filled_by(3, i => i).filter(i => chat.skipped.all(line => line.line_number != i + 1))
  is_right = heard_in(chat) == kept.map(i => thread[i])
  (if is_right { [] } else { [line_for(thread[0], style)] }, chat.skipped.size)
}

// Zones.

test "times in other zones are moved to the first one" {
  chat = read_chat("2027-01-04T09:00:00+01:00 Ann\n2027-01-04T03:01:00-05:00 Bob")
  expect log_of(chat) == ["2027-01-04T09:00 Ann", "2027-01-04T09:01 Bob"]
}

test "without dates, a change of zone doesn't start a new day" {
  chat = read_chat("23:30Z Ann\n00:31+01:00 Bob\n18:32:00-05:00 Cy\n00:01Z Ann")
  expect log_of(chat) == [
    "1970-01-01T23:30 Ann",
    "1970-01-01T23:31 Bob",
    "1970-01-01T23:32 Cy",
    "1970-01-02T00:01 Ann",
  ]
}

test "a known zone, and a name in a cell of its own, are still read" {
  (rest, name) = each(
    (" UTC\tAnn", "Ann"),
    (" UTC IAN\thello", "IAN"),
    ("\tIAN\thello", "IAN"),
    (" | JO | hi", "JO"),
    (" - JO\thi", "JO"),
    (" JO: hi", "JO"),
    (" Ian\thello", "Ian"),
    (" ESTHER\thello", "ESTHER"),
    ("\t2027\thello", "2027"),
    (" 5501: hello", "5501"),
    (", 5501, hello", "5501"),
    (" 0770 090 0123", "0770 090 0123"),
  )
  date = Date.parse("2027-01-08") else panic("that's a date")
  chat = read_chat("{each("2027-01-04", "Jan 4")} 09:02:11{rest}", copied_on: date)
  expect log_of(chat) == ["2027-01-04T09:02 {name}"]
}

test "lines with an unknown zone before a tab are listed, and make no messages" with test_tabs {
  lines = "2027-01-04 09:02:11 UTC\tAnn|2027-01-04 09:03:11 UTC\tBob"
  tab = open_lines(lines.replace("UTC", each("IST", "America/New_York")))
  expect tab.is_disabled("Make the weather") and warnings(tab) == ["Line 1", "Line 2"]
  tab.type(field, lines.replace("|", "\n"))
  expect replay_draft(tab) == ["Mon 4 Jan, 09:02 · Ann", "Mon 4 Jan, 09:03 · Bob"]
}

test "names in capitals are read from cells of their own" with test_tabs {
  tab = open_lines("2027-01-04 09:02:11\tIAN\thello|2027-01-04 09:03:11\tJO\thi")
  expect replay_draft(tab) == ["Mon 4 Jan, 09:02 · IAN", "Mon 4 Jan, 09:03 · JO"]
}

// Years.

test "the first and last dates that can be written are read, and a longer year is listed" {
  chat = read_chat("0001-01-01T00:00-14:00 Ann\n9999-12-31T23:59+14:00 Bob\n4 Jan 99999 9:00 Cy")
  expect chat.people == ["Ann", "Bob"] and problems_in(chat) == [(3, :bad_date)]
}

test "a year after the time finishes the date, whatever weekday is written" {
  chat = read_barred("{each("Mon", "Tue")} Jan  4 09:02:11 2027{each("\t", "-", ":")}Ann")
  expect log_of(chat) == ["2027-01-04T09:02 Ann"] and not chat.has_recent_dates
  expect read_barred("Wei Sun Jan 4 09:02 2027").people == ["Wei Sun"]
}

test "a year of two digits isn't in the first century, or its day a part of the name" {
  expect log_of(read_barred("Jan 4, 27 09:02 Ann")) == ["2027-01-04T09:02 Ann"]
  expect read_barred("Ann 4 Jan 27 23:58|Bob 4 Jan 27 23:59|Ann 5 Jan 27 00:01").people == []
}

test "a year after the time, or one of two digits, comes back with its name" (start: u32) {
  stamp = each(late_year_stamps)
  for layout in bare_layouts + cell_layouts {
    expect misread_in(layout.replace("<stamp>", stamp), start) == ([], 0)
  }
}

test "a year after the time finishes the date" with test_tabs {
  tab = open_lines("Mon Jan 4 09:02:11 2027\tAnn|Mon Jan 4 09:03:11 2027\tBob")
  expect not tab.is_visible("Copied on")
  expect replay_draft(tab) == ["Mon 4 Jan, 09:02 · Ann", "Mon 4 Jan, 09:03 · Bob"]
  expect text_of(tab, ".storm h2") == "Duet, 2 messages"
}

test "a new year after the time doesn't make new people" with test_tabs {
  tab = open_lines(
    "Thu Dec 31 23:58:00 2026 Ann|Thu Dec 31 23:59:00 2026 Bob|Fri Jan 1 00:01:00 2027 Ann"
  )
  expect not tab.is_visible("Copied on")
  expect replay_draft(tab)
    == ["Thu 31 Dec, 23:58 · Ann", "Thu 31 Dec, 23:59 · Bob", "Fri 1 Jan, 00:01 · Ann"]
  expect text_of(tab, ".storm h2") == "Duet, 3 messages"
}

test "2100 after the time is a year, unless a comma comes before it" with test_tabs {
  (line, name, week, is_recent) = each(
    ("Jan 4 09:02 2100 Ann", "Ann", "Mon 4 Jan to Sun 10 Jan 2100", false),
    ("Jan 4 09:02, 2100, hello", "2100", "Mon 4 Jan to Sun 10 Jan 2027", true),
  )
  tab = open_lines(line)
  expect tab.is_visible("Copied on") == is_recent
  if is_recent { tab.type("Copied on", "2027-01-08") }
  expect replay_draft(tab) == ["Mon 4 Jan, 09:02 · {name}"]
  tab.click("Calendar")
  expect text_of(tab, ".weeks span") == week
}

// Either of them, in odd styles.

test "a full date, a time and a name come back exactly, or are listed" (start: u32) {
  set_time_limit(120s)
  zoned = unknown_zones.flat_map(zone => {
    ["<year>-<mm>-<dd> <24>:<ss>{zone}", "<Day> <Mon> <d> <24>:<ss>{zone} <year>"]
  })

  // After only a space, an unknown word stays in the name.
  styles = (bare_layouts + cell_layouts).flat_map(layout => {
    (if cell_layouts.has(layout) { odd_stamps + zoned } else { odd_stamps }).map(
      stamp => layout.replace("<stamp>", stamp)
    )
  })

  expect styles.flat_map(style => misread_in(style, start).0) == []
}
