// A line with no date is timed by the message above it.
import test_tabs
import ../../page_helpers { open_chat, replay_of, text_of }
import ../chat { read_chat }
import ./helpers { log_of }
import ./writer { Said, day, heard_in, line_for, names, read_on, sunday, ten_minutes }

// How a line's real time follows from that of the line above it.
type Move = late(u16) | soon(u16) | much_later(u32) | new_heading(u32)

// A heading is a day on from the last message, and what's below it can be at any time of that day.
fn moved(at: Int, move: Move) -> Int {
  midnight = at / day * day
  match move {
    :late(seconds) => max(at - Int(seconds) % (ten_minutes + 1), midnight)
    :soon(seconds) => at + Int(seconds) % 3600
    :much_later(seconds) => at + day - ten_minutes - 1 - Int(seconds) % (day - ten_minutes)
    :new_heading(seconds) => midnight + day + Int(seconds) % day
  }
}

// From half past twelve, each is from ten minutes before the last to three hours after it.
fn unhurried_thread(pauses: [u8]) -> List<Said> {
  var thread: List<Said> = [Said { at: sunday + day + 12 * 3600 + 1800, name: "Ann" }]
  for i, pause in pauses {
    thread.push(Said { at: thread[i].at + (Int(pause) % 39 - 2) * 300, name: names[i % 3] })
  }

  thread
}

fn without_halves(thread: [Said]) -> Text {
  "4 January 2027\n" + thread.map(said => line_for(said, "<12> <name>\n")).join("")
}

// New days and late lines.

test "without dates, a clock that goes back starts a new day, and one that stands still doesn't" {
  chat = read_chat("23:59 Ann\n23:59 Bob\n00:01 Cy")
  expect log_of(chat) == ["1970-01-01T23:59 Ann", "1970-01-01T23:59 Bob", "1970-01-02T00:01 Cy"]
  expect not chat.has_dates
}

test "an undated line that's up to ten minutes late stays on its day, and no later one does" {
  expect log_of(read_chat("14:10 Ann\n14:00 Bob\n14:10 Cy"))
    == ["1970-01-01T14:10 Ann", "1970-01-01T14:00 Bob", "1970-01-01T14:10 Cy"]
  expect log_of(read_chat("14:10:01 Ann\n14:00:00 Bob"))[1] == "1970-01-02T14:00 Bob"
}

test "a line that's late isn't put on the day before the message above it" {
  expect log_of(read_chat("00:02 Ann\n00:00 Bob\n23:59 Cy"))
    == ["1970-01-01T00:02 Ann", "1970-01-01T00:00 Bob", "1970-01-01T23:59 Cy"]
}

test "undated lines come back at their real times, though some are late" (moves: List<Move>) {
  style = each("<24>:<ss> <name>", "<name>  <12>:<ss> <AM>\nhello", "[<24>:<ss>] <name>: hi")
  heading = each("<d> <Month> <year>\n", "<Day>, <Month> <d>\n")
  var thread: List<Said> = [Said { at: sunday + day - 60, name: "Ann" }]
  var pasted = line_for(thread[0], heading + style)
  for i, move in moves {
    said = Said { at: moved(thread[i].at, move), name: names[i % 3] }

    // A date with no year is within a year of the copy.
    if not heading.contains("<year>") and said.at >= sunday + 365 * day { break }
    pasted.add("\n" + line_for(said, if move is :new_heading(_) { heading + style } else { style }))
    thread.push(said)
  }

  expect heard_in(read_on(pasted, thread[thread.size - 1].at)) == thread
}

test "a line that's a minute late is replayed in its place, in the same storm" with test_tabs {
  (heading, date) = each(("", "Day 1"), ("2027-01-04\n", "Mon 4 Jan"))
  tab = open_chat("{heading}09:00 Ann\n09:02 Bob\n09:01 Cy\n09:03 Ann")
  expect text_of(tab, ".cutoff b, .storm h2") == "30 min | Pile-on, 4 messages"
  expect text_of(tab, ".storm dd") == "Ann | Ann | {date}, 09:00 | 3 min | 3 | 1 min"
  expect replay_of(tab)
    == ["09:00 · Ann", "09:01 · Cy", "09:02 · Bob", "09:03 · Ann"].map(said => "{date}, {said}")
}

test "equal times are replayed as they were pasted, with a late line between them" with test_tabs {
  expect replay_of(open_chat("14:10 Ann\n14:00 Bob\n14:10 Cy"))
    == ["Day 1, 14:00 · Bob", "Day 1, 14:10 · Ann", "Day 1, 14:10 · Cy"]
}

// Twelve-hour clocks.

test "on a twelve-hour clock with no AM or PM, lunchtime doesn't start a new day" {
  expect log_of(read_chat("12:59 Bob\n1:01 Ann\n1:00 Di\n4:00 Cy\n9:00 Bob")) == [
    "1970-01-01T12:59 Bob",
    "1970-01-01T13:01 Ann",
    "1970-01-01T13:00 Di",
    "1970-01-01T16:00 Cy",
    "1970-01-02T09:00 Bob",
  ]
  expect log_of(read_chat("22:00 Ann\n11:30 Bob"))[1] == "1970-01-02T11:30 Bob"
}

test "twelve hours are added from ten minutes before the message above to three hours after it" {
  (clock, read_as) = each(
    ("1:19:59", "02T01:19"),
    ("1:20:00", "01T13:20"),
    ("4:30:00", "01T16:30"),
    ("4:30:01", "02T04:30"),
  )
  expect log_of(read_chat("12:00 Ann\n1:30 Ann\n{clock} Bob"))[2] == "1970-01-{read_as} Bob"
}

test "neither twelve hours nor a late line's day reach across a heading, or move a dated line" {
  (below, read_as) = each(
    ("4 Jan 2027\n1:01", "04T01:01"),
    ("5 Jan 2027\n12:55", "05T12:55"),
    ("2027-01-04 1:01", "04T01:01"),
  )
  expect log_of(read_chat("2027-01-04 12:59 Bob\n{below} Ann"))[1] == "2027-01-{read_as} Ann"
}

test "a chat with no AM or PM comes back at its real times, day and night" (pauses: List<u8>) {
  // These aren't messages, so their hours say nothing about the chat's clock.
  (top, bottom) =
    each(("", ""), ("13:00 Ann\n31/2/27\n", "31/2/27 0:15 Ann"), ("", "see you at 2:00 PM"))
  thread = unhurried_thread(pauses)
  expect heard_in(read_chat(top + without_halves(thread) + bottom)) == thread
}

test "one message that shows its half of the day keeps every hour as written" (pauses: List<u8>) {
  line = each("", "2027-01-04 ") + each("0:30", "13:00", "9:00 AM", "12:30 PM") + " Ann\n"
  thread = unhurried_thread(pauses)
  pasted = without_halves(thread)
  first = read_chat("3 January 2027\n" + line + pasted).messages[1..].map(message => message.at)
  last = read_chat(pasted + line).messages[..thread.size].map(message => message.at)
  for times in [first, last] {
    expect times.map(at => at % day) == thread.map(said => (said.at - 3600) % (day / 2) + 3600)
  }
}

test "a chat that runs over lunchtime with no AM or PM is replayed on one day" with test_tabs {
  expect replay_of(open_chat("12:59 Bob\n1:01 Ann\n1:00 Di"))
    == ["Day 1, 12:59 · Bob", "Day 1, 13:00 · Di", "Day 1, 13:01 · Ann"]
}
