// Only a member's name counts as a sender, so a notice or a remark with a time is nobody.
import ../chat { read_chat }
import ./helpers { log_of, problems_in, read_barred }
import ./writer {
  Post, Said, bylines, day, heard_in, layouts, line_for, names, style_for, sunday, thread_of,
  with_text_below,
}

const notices: List<Text> = [
  "Ann added Bob",
  "Cy left",
  "You were added",
  "* bob waves",
  `Ann created group "Team: fun"`,
]

const remarks: List<Text> = [
  "How about 12:30",
  "Lunch 1:15 PM",
  "Standup: 9:30",
  "At 8:00",
  "10:30 works",
  "8:15 AM sharp",
  "10:30 Standup: room 4",
]

// The lines of a rota, which name people who are in the chat and people who aren't.
const rota_lines: List<Text> = ["<24> <name>", "<name> <12> <AM>", "<24> UTC <name>", "front desk"]

data Memo { speaker: u8, rota: List<u8>, has_note: Bool }

// Notices.

test "an export's notices and wrapped text don't become people" {
  chat = read_chat("""
    13/1/27, 09:00 - Ann added Bob
    13/1/27, 09:01 - Ann: the plan is
    10:30 standup: room 4
    13/1/27, 09:02 - Bob: ok
    31/2/27, 09:03 - Bob: what day is it
    """)
  expect log_of(chat) == ["2027-01-13T09:01 Ann", "2027-01-13T09:02 Bob"]
  expect problems_in(chat) == [(1, :out_of_place), (3, :out_of_place), (5, :bad_date)]
}

test "a notice doesn't become a person in a log with no dates, or one that's half notices" {
  pasted = each(
    "[09:00] Ann: hi\n[09:01] Bob joined the channel\n[09:02] Bob: hi",
    "13/1/27, 09:00 - Ann added Bob\n13/1/27, 09:00 - Ann added Cy\n"
      + "13/1/27, 09:01 - Ann: hi\n13/1/27, 09:02 - Bob: hi",
    "13/1/27, 09:00 - Ann created group \"Team: fun\"\n"
      + "13/1/27, 09:01 - Ann: hi\n13/1/27, 09:02 - Bob: hi",
  )
  expect read_chat(pasted).people == ["Ann", "Bob"]
}

test "a name with a small word in it isn't a notice" {
  chat = read_chat("9:00 Jan de Vries\n9:01 Piet van Dam\n9:02 Bob: brb")
  expect chat.people == ["Jan de Vries", "Piet van Dam", "Bob"]
}

test "however many notices a log has, they change nothing" (first: Post, more: List<Post>) {
  (stamp, said_as) = each(
    ("<dd>/<mm>/<year>, <24> - ", "<name>: hello"),
    ("[<24>] ", "<name>: hello"),
    ("<24>:<ss> ", "<<name>> hello"),
  )
  posts = [first] + more
  var pasted = "4 January 2027\n"
  for i, said in thread_of(posts) {
    if posts[i].aside is some(pick) {
      pasted.add("{line_for(said, stamp)}{notices[pick % notices.size]}\n".repeat(pick % 3 + 1))
    }

    pasted.add("{line_for(said, stamp + said_as)}\n")
  }

  expect heard_in(read_chat(pasted, order: :day_first)) == thread_of(posts)
}

test "one line with text doesn't make a notice of anyone's name" {
  name = each(names + ["Jan de Vries", "ann lee", "Omar bin Said"])
  expect read_chat("9:00 {name}\n9:01 Bob: brb").people == [name, "Bob"]
}

// Remarks that have a time.

test "a remark that ends with a time doesn't become a person" {
  expect read_chat("9:00 Ann\nlunch 12:30\n9:01 Bob").people == ["Ann", "Bob"]
  expect read_chat("9:00 Ann\nBob 9:01").people == ["Ann", "Bob"]
}

test "a time in the text below a sender's line doesn't become a person" {
  reply = each("ok", "Or 1:00")
  chat = read_chat("Ann  9:02 AM\nLunch?\nBob  9:03 AM\nHow about 12:30\nAnn  9:04 AM\n{reply}")
  expect log_of(chat) == ["1970-01-01T09:02 Ann", "1970-01-01T09:03 Bob", "1970-01-01T09:04 Ann"]
}

test "a remark with a time isn't taken for today's sender among dated ones" {
  text = each("How about 12:30|b", "b|How about 12:30")
  earlier = "Ann 2027-01-04 9:01|a|Ann 2027-01-04 9:02|a|How about 12:30|a"
  expect read_barred("{earlier}|Bob 2027-01-04 9:03|{text}").people == ["Ann", "Bob"]
  expect read_barred("Ann 9:02|a|Or Jan 5 at 3:00|b|Bob 9:03|c").people == ["Ann", "Bob"]
}

test "a time in a message's text changes nothing" (posts: List<Post>) {
  chat = read_chat(with_text_below(posts, each(bylines), remarks), order: :day_first)
  expect heard_in(chat) == thread_of(posts)
}

// Where lines need their own date.

test "a rota in a dated export's text isn't messages, even from people who are in the chat" {
  chat = read_chat("""
    1/4/27, 9:02 AM - Ann: rota
    10:00 Bob
    11:00 Cy: desk
    1/4/27, 9:03 AM - Bob: ok
    1/4/27, 9:04 AM - Cy: ok
    """)
  expect log_of(chat) == ["2027-01-04T09:02 Ann", "2027-01-04T09:03 Bob", "2027-01-04T09:04 Cy"]
  expect problems_in(chat) == [(2, :out_of_place), (3, :out_of_place)]
}

test "an undated line is a message unless most of the lines with text have a date" {
  pasted = each(
    "2027-01-04 09:00 Ann: hi\n09:01 Bob: hi\n2027-01-04 09:02 Ann",
    "2027-01-04 09:00 Ann\n2027-01-04 09:01 Bob\n09:02 Ann",
    "2027-01-04 09:00,Ann,\n2027-01-04 09:01,Bob,\"\"\n09:02,Ann,",
    "Ann (2027-01-04 09:00):\nBob (2027-01-04 09:01):\nAnn (09:02):",
  )
  expect log_of(read_chat(pasted))
    == ["2027-01-04T09:00 Ann", "2027-01-04T09:01 Bob", "2027-01-04T09:02 Ann"]
}

test "undated lines in an export's text are all left out" (first: Memo, more: List<Memo>) {
  set_time_limit(120s)
  layout = each(layouts.filter(layout => layout.contains("hello") or layout.contains("lunch")))
  style = style_for(layout, "<year>-<mm>-<dd> <24>+01:00")
  var thread = List<Said>(), lines = List<Text>(), text_lines = List<Int>()
  for i, memo in [first] + more {
    said = Said { at: sunday + day + i * 60, name: names[memo.speaker % 3] }
    thread.push(said)
    lines.push(line_for(said, style))

    // Lines that have text of their own stay fewer than the messages.
    var below = memo.rota.map(pick => (pick, rota_lines[pick % rota_lines.size]))
    if memo.has_note and i > 0 { below.push((memo.speaker, "<24> <name>: desk")) }
    for (pick, text) in below {
      lines.push(line_for(Said { at: sunday + Int(pick) * 300, name: names[pick % 5] }, text))
      text_lines.push(lines.size)
    }
  }

  chat = read_chat(lines.join("\n"))
  expect heard_in(chat) == thread
  expect chat.skipped.map(line => line.line_number) == text_lines
}
