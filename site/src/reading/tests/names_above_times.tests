// A name may be on the line above its time, which is indented or has a badge before it.
import test_tabs
import time { Date }
import unicode
import ../../page_helpers { after_nine, left_out, open_lines, replay_draft, text_of }
import ../chat { read_chat }
import ./helpers { log_of, problems_in, read_barred }
import ./writer { Remark, Said, apps, copy_day, copy_from, day, heard_in, names }

const badges: List<Text> = [
  "APP",
  ":palm_tree:",
  ":+1:",
  ":100:",
  ":flag-de:",
  ":wave::skin-tone-3:",
  ":ヤシ:",
  "🌴",
  "🌴🌴",
  "👍🏽",
  "👩\u{200d}💻",
  "🇩🇪",
  "❤\u{fe0f}",
  "1\u{fe0f}\u{20e3}",
  "ℹ\u{fe0f}",
  "🌴 APP",
  ":robot: APP",
]

// An indented time.

test "a name above an indented time is one message" {
  indent = each(" ", "\t", "\u{a0}\u{a0}")
  chat = read_barred("Ann Lee|{indent}9:02 PM|hello|Bob Ray|{indent}9:04 PM|ok")
  expect log_of(chat) == ["1970-01-01T21:02 Ann Lee", "1970-01-01T21:04 Bob Ray"]
  expect problems_in(chat) == [(3, :no_stamp), (6, :no_stamp)]
}

test "the time below a name may have a date" {
  stamp = each("2027-01-04 9:02", "Monday, Jan 4, 2027 at 9:02 AM", "[9:02, 4 Jan 2027]")
  chat = read_barred("Wei Sun|  {stamp}")
  expect log_of(chat) == ["2027-01-04T09:02 Wei Sun"] and chat.skipped.is_empty()
}

test "a name stays unread unless it's straight above an indented time, and both stand alone" {
  lines = each(
    "Ann|9:02|Bob|9:03",
    "Ann||  9:02",
    "Ann|  - 9:02",
    "Ann|  at 9:02",
    "Ann: hello|  9:02",
    "see you at|  9:02",
    "one two three four five six|  9:02",
    "Today|  9:02",
  )
  expect read_barred(lines).messages.is_empty()
}

test "names above their times count only if that's the commonest layout" {
  (first, second) = each(("", ""), ("hi|", "ok|"))
  stacked = read_barred("Ann|  9:00|{first}Builds  9:01|{second}Bob|  9:03|{second}")
  expect stacked.people == ["Ann", "Bob"]
  inline = read_barred("Lunch|  9:00|Ann  9:01|{first}Bob  9:03|{second}")
  expect inline.people == ["Ann", "Bob"]
  expect problems_in(inline)[..2] == [(1, :no_stamp), (2, :out_of_place)]
}

test "the next sender's name isn't a message's text" {
  chat = read_barred("Monday|Ann|  9:00|Bob|  9:01|Cy|  9:02|Wednesday|Ann|  9:03")
  expect log_of(chat).last() == "1970-01-03T09:03 Ann" and chat.skipped.is_empty()
}

// A badge in place of the indent.

test "a badge with no name straight above it is nobody, and its time is listed" {
  (lines, number) =
    each(("|APP  9:02 AM", 8), ("Cy|:palm_tree:|  9:02 AM", 9), ("Builds|APP|  9:02 AM", 9))
  chat = read_barred("Ann|  9:00 AM|hi|Bob|  9:01 AM|ok|{lines}|news|9:03|more")
  expect log_of(chat) == ["1970-01-01T09:00 Ann", "1970-01-01T09:01 Bob"]
  expect problems_in(chat).has((number, :no_stamp))
}

test "a name isn't a badge if it has more to it, a cell of its own, or text beside it" {
  (line, name) = each(
    ("APPLE  9:02", "APPLE"),
    ("APP Team  9:02", "APP Team"),
    ("🌴 Cy  9:02", "🌴 Cy"),
    ("APP,9:02", "APP"),
    ("APP\t9:02\thello", "APP"),
    ("9:02 APP", "APP"),
  )
  expect read_barred("Bob|{line}").people == [name]
}

test "a badge in place of a time's indent changes nothing, whoever has one" (
  first: Remark,
  more: List<Remark>,
) {
  app = each(apps.filter(app => app.byline.starts_with("<name>\n")))
  gap = each("  ", " ", "\t", " — ")
  made = [first, first, first] + more
  thread = List.filled_by(min(made.size, 3 * day / 420), i => Said {
    at: copy_day - 2 * day + i * 420,
    name: names[made[i].speaker % 4],
  })

  var pasted = "", senders = 0
  for line in copy_from(app, thread, made, true).lines() {
    is_indented = line.get(0) is some(' ' | '\t')
    pick = made[senders % made.size].pause % (badges.size + 4)
    if is_indented { senders += 1 }
    pasted.add(
      if is_indented and badges.get(pick) is some(badge) { badge + gap + line.trim() } else { line }
    )
    pasted.add("\n")
  }

  chat = read_chat(pasted, copied_on: Date.from_day_number(copy_day / day))
  expect heard_in(chat) == thread
}

test "every emoji can be a status" {
  selector = each("", "\u{fe0f}")
  ranges = unicode.property_ranges("Emoji") else panic("that's a property")
  for range in ranges.chunks(2) {
    for code in max(range[0], 128)..=range[1] {
      emoji = Char.of(code) else panic("that's a character")
      expect read_chat("Cy\n{emoji}{selector}  9:02 AM").people == ["Cy"]
    }
  }
}

test "an app's message and its follow-up go to the name above its badge" with test_tabs {
  tab = open_lines("Ann|  9:00 AM|hi|Builds|APP  9:01 AM|failed|9:02|passed|Bob|  9:03 AM|ok")
  expect left_out(tab) == [3, 6, 8, 11].map(number => "Line {number}")
  expect replay_draft(tab) == after_nine([(0, "Ann"), (1, "Builds"), (2, "Builds"), (3, "Bob")])
  expect text_of(tab, ".storm h2") == "Pile-on, 4 messages"
}

test "two busy bots don't push the people out, and can be muted" with test_tabs {
  tab = open_lines(
    "Ann|  9:00 AM|hi|Builds|APP  9:01 AM|failed|Builds|APP  9:20 AM|failed|"
      + "Deploys|APP  9:21 AM|held|Bob|  9:22 AM|ok"
  )
  expect replay_draft(tab)
    == after_nine([(0, "Ann"), (1, "Builds"), (20, "Builds"), (21, "Deploys"), (22, "Bob")])
  expect text_of(tab, ".storm h2") == "Pile-on, 5 messages"
  for bot in ["Builds", "Deploys"] { tab.click("Mute {bot}") }
  expect text_of(tab, ".storm h2") == "Duet, 2 messages"
}

test "people who have the same status emoji stay apart" with test_tabs {
  tab = open_lines("Ann|:palm_tree:  9:00 AM|hi|Bob|:palm_tree:  9:01 AM|ok")
  expect replay_draft(tab) == after_nine([(0, "Ann"), (1, "Bob")])
  expect text_of(tab, ".storm h2") == "Duet, 2 messages"
}

test "someone whose status emoji is a picture keeps their message and its follow-up"
    with test_tabs {
  tab = open_lines("Ann|  9:00 AM|hi|Bob|  9:01 AM|ok|Cy|🌴  9:02 AM|news|9:03|more")
  expect replay_draft(tab) == after_nine([(0, "Ann"), (1, "Bob"), (2, "Cy"), (3, "Cy")])
  expect text_of(tab, ".storm h2") == "Pile-on, 4 messages"
}
