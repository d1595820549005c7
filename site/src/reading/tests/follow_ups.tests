// A time by itself is another message from the sender above, if it closely follows theirs.
import test_tabs
import ../../page_helpers {
  after_nine, field, left_out, open_lines, replay_draft, text_of, warnings,
}
import ./helpers { brief_log_of, log_of, problems_in, read_barred }
import ./writer { Said, bylines, copy_day, heard_in, line_for, read_on }

// Whether a line stops follow-ups goes by what's between its name and its time, so these have every
// kind of gap.
const bylines_with_every_gap: List<Text> =
  bylines + ["<name> <12> <AM>", "<name> — <12> <AM>", "<name>\t<24>", "<12> <AM> <name>"]

const hard_names: List<Text> = [
  "Cy :tada:", "cy :tada: :wave:", "Cy:tada:", "Cy 🌴", "Cy: Ops", "Cy;Ops", "Lee,Cy", "Am Lee",
  "pm-bot", "One Two Three Four Five Six", "Ana María de la Cruz y Borbón", "+44 7700 900123",
  "Cy van der Berg (Ops Team)", "Builds\nAPP", "Builds\nAPP\n", "Cy\n:tada:\n", "Cy\n🌴",
]

const sentences: List<Text> = [
  "let us all meet in the big room at <time>",
  "Let us all meet in the big room at <time> if that suits",
  "I think we could try again on Monday <time>",
  "MEET IN THE BIG ROOM AT <time>",
  "Reminder: standup <time>",
  "ok so the meeting in the big room: <time>",
  "see you all in the big room (<time>)",
  "great :tada: see you at <time>",
  "The <time> is off",
  "Is <time> OK?",
  "see you at <time> 🎉",
  "<time> is when we all meet in the big room",
  "from <time> - 11:00",
  "9:00 - <time>",
  "~<time>",
  "אני חושב שכדאי לנו להיפגש מחר בשעה <time>",
]

// Bob writes at 9:01, and this comes between his text and a follow-up at 9:03.
fn messages_from_bob(byline: Str, between: Str) -> Int {
  (ann, bob) = (Said { at: copy_day + 9 * 3600, name: "Ann" }, copy_day + 9 * 3600 + 60)
  senders = [ann, ann, Said { at: bob, name: "Bob" }].map(said => line_for(said, "{byline}\nhi\n"))
  chat = read_on("8 January 2027\n{senders.join("")}{between}\nnews\n9:03\nmore", copy_day)
  heard_in(chat).count(said => said.name == "Bob")
}

// Which lone times are follow-ups, and when they were sent.

test "a follow-up falls from 0 to 10 minutes after the message above, in any half of the day" {
  (above, time, read_as) = each(
    ("9:02 PM", "9:02", "01T21:02"),
    ("9:02 PM", "[9:12 PM]", "01T21:12"),
    ("9:02 PM", "21:03 ", "01T21:03"),
    ("11:58 AM", "12:08", "01T12:08"),
    ("12:58 PM", "[1:01]", "01T13:01"),
    ("11:58 PM", "12:01", "02T00:01"),
    ("23:58", "00:08", "02T00:08"),
    ("9:02 AM EST", "8:03 AM CST", "01T09:03"),
  )
  expect brief_log_of("Ann  {above}|hi|{time}|more").ends_with(" Ann, {read_as} Ann")
}

test "a time that doesn't fit, or isn't alone on its line, is left out and stops nothing" {
  time =
    each("9:01", "9:12:01", "9:03 AM", "0:03", "(9:03)", "[9:03", "at 9:03", "Jan 4 9:03", "9:03.")
  chat = read_barred("Ann  9:02 PM|hi|{time}|more|9:04|still me")
  expect log_of(chat) == ["1970-01-01T21:02 Ann", "1970-01-01T21:04 Ann"]
  expect chat.skipped.map(line => line.line_number) == [2, 3, 4, 6]
}

test "an indented time isn't a follow-up" {
  expect brief_log_of("Ann  9:02|hi||  9:03|more|Bob  9:04|ok") == "01T09:02 Ann, 01T09:04 Bob"
}

test "a message's first line is never a follow-up or a heading" {
  text = each("9:05", "|9:05", "Today", "5 Jan 2027")
  expect brief_log_of("Ann  9:02|{text}|9:04|{text}|9:06|hi|Bob  9:07|ok")
    == "01T09:02 Ann, 01T09:04 Ann, 01T09:06 Ann, 01T09:07 Bob"
}

test "each follow-up is timed from the one before, and so is the next sender" {
  expect brief_log_of("Ann  11:45 PM|a|11:55|b|12:05|c|Bob  12:04 AM|d")
    == "01T23:45 Ann, 01T23:55 Ann, 02T00:05 Ann, 02T00:04 Bob"
}

test "a follow-up has a say in whether the clock is a twelve-hour one" {
  (time, read_as) = each(("12:59", "01T13:01"), ("12:59 PM", "02T01:01"))
  expect brief_log_of("Ann  12:58|a|{time}|b|Bob  1:01|c").ends_with("{read_as} Bob")
}

test "a follow-up stays with its sender's date, and isn't from today" {
  chat = read_barred("Ann — 1/4/2027 11:58 PM|a|12:01|b|Bob — 1/5/2027 9:00 AM|c")
  expect log_of(chat)[1] == "2027-01-05T00:01 Ann" and not chat.has_recent_dates
}

test "there are no follow-ups unless senders have their text below them" {
  expect problems_in(read_barred("09:02 Ann|09:03|09:04 Bob")) == [(2, :no_sender)]
  expect read_barred("09:02 Ann: hi|more|09:03|again|09:04 Bob: ok|more").messages.size == 2
}

test "there are no follow-ups where lines need their own date" {
  chat = read_barred("Ann (4/1/27 9:02): hi|more|9:03|again|Bob (4/1/27 9:04): ok|more")
  expect chat.messages.size == 2 and problems_in(chat).has((3, :out_of_place))
}

test "names above their times, with follow-ups, make a duet" with test_tabs {
  lines = "Ann Lee|  9:02 PM|hello|9:03|anyone?|Bob Ray|  9:04 PM|9:10|[9:14 PM]|ok"
  tab = open_lines(lines.replace("9:14", "9:15"))
  expect left_out(tab) == ["Line 8", "Line 9", "Line 3", "Line 5", "Line 10"]
  tab.type(field, lines.replace("|", "\n"))
  expect left_out(tab) == ["Line 8", "Line 3", "Line 5", "Line 10"]
  expect not tab.is_visible("Copied on")
  expect replay_draft(tab)
    == ["21:02 · Ann Lee", "21:03 · Ann Lee", "21:04 · Bob Ray", "21:14 · Bob Ray"].map(
      said => "Day 1, {said}"
    )
  expect text_of(tab, ".cutoff b, .storm h2") == "30 min | Duet, 4 messages"
}

test "a follow-up carries yesterday's chat over midnight" with test_tabs {
  tab = open_lines("Yesterday|Ann  11:58 PM|night|12:01|really|Bob  12:05 AM|bye")
  tab.type("Copied on", "2027-01-08")
  expect replay_draft(tab)
    == ["Thu 7 Jan, 23:58 · Ann", "Fri 8 Jan, 00:01 · Ann", "Fri 8 Jan, 00:05 · Bob"]
  expect text_of(tab, ".storm h2") == "Duet, 3 messages"
}

// What stops them, so that nobody is given someone else's.

test "a heading, or a sender who's left out, stops follow-ups until the next sender" {
  byline = each("  ", "|  ")
  stop = each(
    "4 Jan 2027",
    "How about 9:01",
    "5 janv. Cy 2027  9:01 PM",
    "One Two Three Four Five Six{byline}9:01 AM",
  )
  lines = "Ann{byline}9:00 AM|hi|{stop}|a|9:02|b|9:03|c|Bob{byline}9:04 AM|ok|9:05|d"
  expect brief_log_of("4 Jan 2027|{lines}") == "04T09:00 Ann, 04T09:04 Bob, 04T09:05 Bob"
}

test "a member's follow-up is left out with them, if their date isn't real" {
  expect brief_log_of("Ann  1/1/27 9:00|hi|Ann  31/2/27 9:01|a|9:02|b") == "01T09:00 Ann"
}

test "a sender's line that can't be read stops follow-ups, however it's punctuated" {
  (byline, lost) = each(
    ("<name> — <time>", "Builds|APP| — 9:02 AM"),
    ("<name>  <time>", "Cy :tada:  9:02 AM"),
    ("<name> <time>", "One Two Three Four Five Six 9:02 AM"),
    ("<name>|  <time>", "Cy|Today at 9:02 AM"),
    ("<time> <name>", "9:02 pm-bot"),
  )
  ann = byline.replace("<name>", "Ann").replace("<time>", "9:00 AM")
  bob = byline.replace("<name>", "Bob").replace("<time>", "9:01 AM")
  expect brief_log_of("{ann}|hi|{bob}|ok|{lost}|news|9:03|more") == "01T09:00 Ann, 01T09:01 Bob"
}

test "a short remark with an aside after its time stops follow-ups only if it looks like a sender" {
  (gap, count) = each(("  ", 3), (" ", 2))
  remark = each("lunch 12:30 🍕", "How about 12:30 (maybe)")
  expect read_barred("Ann{gap}9:00|hi|Bob{gap}9:01|ok|{remark}|9:03|more").messages.size == count
}

test "the person above never gets a follow-up, whoever sent it and however their line is written" {
  set_time_limit(120s)
  byline = each(bylines_with_every_gap)
  unindented = "<name>\n<Mon> <d> at <24>"
  for style in bylines_with_every_gap + [unindented, "{byline} (edited)", "{byline} 🌴"] {
    // "hi", and then "Jan 8 at 9:02", is something that was said.
    lost = hard_names
      .filter(name => style != unindented or name != "pm-bot" and not name.ends_with("\n"))
      .map(name => line_for(Said { at: copy_day + 9 * 3600 + 120, name }, style))
    expect lost.filter(line => messages_from_bob(byline, line) != 1) == []
  }
}

test "the follow-up of a sender who can't be read is listed with them, and isn't Bob's"
    with test_tabs {
  (lines, listed) = each(
    ("Ann — 9:00 AM|hi|Bob — 9:01 AM|ok|Builds|APP| — 9:02 AM|failed|[9:03 AM]|passed", [7, 9]),
    ("Ann  9:00 AM|hi|Bob  9:01 AM|ok|Cy :tada:  9:02 AM|news|9:03|more", [5, 7]),
  )
  tab = open_lines(lines)
  expect warnings(tab) == listed.map(number => "Line {number}")
  expect replay_draft(tab) == after_nine([(0, "Ann"), (1, "Bob")])
}

// What doesn't stop them.

test "a sentence with a time, or a weekday that was said, doesn't stop follow-ups" {
  text = each("see you at 10:30", "the 10:30 is off", "10:30?", "9:00-10:30", "Monday")
  expect brief_log_of("Ann 9:00|hi|{text}|9:02|more|Bob 9:04|ok")
    == "01T09:00 Ann, 01T09:02 Ann, 01T09:04 Bob"
}

test "a sentence that mentions a time never costs its sender a follow-up" {
  byline = each(bylines_with_every_gap)
  clock = each("10:30", "10:30 AM")
  said = sentences.map(sentence => sentence.replace("<time>", clock))
  expect said.filter(line => messages_from_bob(byline, line) != 2) == []
}

test "a sentence that mentions a time doesn't stop follow-ups" with test_tabs {
  sentence = "let us all meet in the big room at 10:30 if that suits"
  tab = open_lines("Ann  9:00 AM|hi|Bob  9:01 AM|{sentence}|9:03|ok?")
  expect replay_draft(tab) == after_nine([(0, "Ann"), (1, "Bob"), (3, "Bob")])
}
