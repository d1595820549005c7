// Today, Yesterday and a date with no year go by the day that the chat was copied on.
import test_tabs { css }
import ../../page_helpers { open_lines, replay_draft }
import ../chat { read_chat }
import ./helpers { brief_log_of, log_of, problems_in, read_barred }

// As headings.

test "a recent heading goes by the day that the chat was copied on" {
  (heading, date) = each(
    ("Today", "2027-01-08"),
    ("--- YESTERDAY ---", "2027-01-07"),
    ("Jan 8th", "2027-01-08"),
    ("9 January", "2026-01-09"),
    ("Saturday, January 4th", "2027-01-04"),
    ("Thursday", "2027-01-07"),
    ("Friday", "2027-01-01"),
  )
  chat = read_barred("1 Dec 2020|Ann 9:00|{heading}|Bob 9:01")
  expect log_of(chat) == ["2020-12-01T09:00 Ann", "{date}T09:01 Bob"]
  expect chat.has_recent_dates and chat.skipped.is_empty()
}

test "a recent heading that dates no message doesn't make the chat depend on it" {
  lines = each("4 Jan 2027|9:00 Ann|Today", "Today|2027-01-04 9:00 Ann|9:01 Bob")
  expect not read_barred(lines).has_recent_dates
}

// Beside a time.

test "a recent date beside a time goes by the day that the chat was copied on" {
  (written, date) = each(
    ("Today", "2027-01-08"),
    ("Yesterday", "2027-01-07"),
    ("Jan 4th", "2027-01-04"),
    ("Saturday, 9 January", "2026-01-09"),
    ("12/30", "2026-12-30"),
  )
  line = each(
    "Ann — {written} at 9:02 AM",
    "Ann {written} 9:02",
    "[{written}, 9:02] Ann: hi",
    "Ann|  {written} at 9:02",
    "Ann|  9:02 {written}",
    "Ann (9:02, {written}): hi",
    "[9:02 AM {written}] Ann",
  )
  chat = read_barred(line)
  expect log_of(chat) == ["{date}T09:02 Ann"] and chat.has_recent_dates
}

test "the start of a message's text, or a name, isn't taken for a recent date" {
  pasted = each(
    "Ann,9:02,Today",
    "Ann\t9:02\t1/2",
    "Ann | 9:02 | Yesterday",
    "Ann, 9:02, Today is fine",
    "Ann (9:02) Jan 4 it is",
    "[9:02] Today: hi",
  )
  chat = read_chat(pasted)
  expect chat.messages.size == 1 and not chat.has_dates
  expect read_barred(each("9:02 Jan 2: hi", "9:02 Feb 29 2027 Ann")).messages.is_empty()
}

test "a full date after the time isn't passed over for a name that ends like a recent one" {
  expect read_barred("Ann Today 12:00, 03/01/2027").messages.is_empty()
  expect log_of(read_barred("Team 1/2 12:00 2027-01-03")) == ["2027-01-03T12:00 Team 1/2"]
}

test "a date with no year that's never real is left out, and gives the paste no dates" {
  chat = read_barred("Ann 9:00|Bob {each("Feb 30", "13/13", "2.1")} 9:01")
  expect problems_in(chat) == [(2, :bad_date)] and not chat.has_dates
}

test "dates with no year are the latest such, and replay in that order" with test_tabs {
  tab = open_lines("[12/30 9:02 AM] Ann|[1/8 9:02 AM] Bob|[1/9 9:02 AM] Cy")
  tab.type("Copied on", "2027-01-08")
  expect tab.attribute("April 1", "aria-pressed") == "true"

  // The first is in 2026, when 9 January was a Friday.
  expect replay_draft(tab)
    == ["Fri 9 Jan, 09:02 · Cy", "Wed 30 Dec, 09:02 · Ann", "Fri 8 Jan, 09:02 · Bob"]
}

test "Copied on moves yesterday's and today's messages, but not one with a full date"
    with test_tabs {
  (copied_on, yesterday, today) =
    each(("2027-01-08", "Thu 7 Jan", "Fri 8 Jan"), ("2027-02-01", "Sun 31 Jan", "Mon 1 Feb"))
  tab = open_lines("Ann — 1/4/2027 9:02 AM|hi|Bob — Yesterday at 9:03 AM|hi|Cy — 9:04 AM|yo")
  tab.type("Copied on", copied_on)
  expect replay_draft(tab)
    == ["Mon 4 Jan, 09:02 · Ann", "{yesterday}, 09:03 · Bob", "{today}, 09:04 · Cy"]
  expect tab.has_text(css(".totals"), "3 storms: 3 monologues")
}

// A sender with only a time, who is dated Today.

test "below dated senders, one with only a time is from today, whichever kind is commoner" {
  gap = each(" — ", "  ", " ", ", ", "|  ")
  expect brief_log_of("Ann{gap}1/4 9:02 AM|a|Bob{gap}Yesterday 9:03 AM|b|Cy{gap}9:04 AM|c")
    == "04T09:02 Ann, 07T09:03 Bob, 08T09:04 Cy"
  expect brief_log_of("Ann{gap}1/4 9:02 AM|a|Bob{gap}9:03 PM|b|Cy{gap}9:04 AM|c")
    == "04T09:02 Ann, 08T21:03 Bob, 08T09:04 Cy"
}

test "a sender with only a time is from today above a date too, or below one that isn't real" {
  expect brief_log_of("Ann  9:02|a|Bob  1/4 9:03|b|Cy  9:04|c|Di  2/30 9:05|d|Ann  9:06|e")
    == "08T09:02 Ann, 04T09:03 Bob, 08T09:04 Cy, 08T09:06 Ann"
}

test "today's messages run over lunchtime on a twelve-hour clock, but never into tomorrow" {
  expect brief_log_of(
    "Ann  1/4 11:00|a|Bob  12:59|b|Cy  1:01|c|Di  4:00|d|Ann  7:00|e|Bob  10:00|f|Cy  12:30|g"
  )
    == "04T11:00 Ann, 08T12:59 Bob, 08T13:01 Cy, 08T16:00 Di, 08T19:00 Ann, 08T22:00 Bob, 08T12:30 Cy"
}

test "with a heading, or with no text below, a sender with only a time isn't from today" {
  lines = each("3 Jan|Ann  1/4 9:02|a|Bob  9:03|b", "Ann  1/4 9:02|Bob  9:03")
  expect brief_log_of(lines) == "04T09:02 Ann, 04T09:03 Bob"
}
