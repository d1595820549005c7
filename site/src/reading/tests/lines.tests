// How a paste is split into lines, and that each of them is accounted for.
import test_tabs { css }
import unicode
import ../../page_helpers { open_lines, replay_draft, text_of }
import ../chat { read_chat }
import ../passes { read_lines }
import ../skipped { has_time }
import ./helpers { log_of }
import ./writer {
  Said, day, heard_in, layouts, line_for, names, read_back, stamp_styles, style_for, sunday,
}

const line_ends: List<Text> = ["\n", "\r\n", "\r", "\u{2028}", "\u{2029}"]

const pieces: List<Text> = [
  "\n", "\n", " ", " Ann", "Bob ", ": hi", " 09:00", " 8:15 pm", "2027-01-04", "13/1/27", "é", ",",
]

fn characters_where(is_wanted: fn(Char) -> Bool) -> List<Text> {
  var found = List<Text>()
  for code in 0..=0xffff {
    if Char.of(code) is some(character) and is_wanted(character) { found.push("{character}") }
  }

  found
}

// Line ends, spaces and invisible marks.

test "messages come out in their pasted order, and a name's case doesn't matter" {
  chat = read_chat("2027-01-05 09:00 Zoë\r\n\r\n2027-01-04 10:00 Bob\r\n2027-01-04 10:00 ZOË")
  expect log_of(chat) == ["2027-01-05T09:00 Zoë", "2027-01-04T10:00 Bob", "2027-01-04T10:00 Zoë"]
  expect chat.people == ["Zoë", "Bob"] and chat.skipped.is_empty()
}

test "a file whose lines end in a carriage return alone has a message on each" {
  expect read_chat("09:02,Ann,hi\r09:03,Bob,hi\r09:04,Cy,hi").people == ["Ann", "Bob", "Cy"]
}

test "an invisible mark or a thin space doesn't make a new person" {
  chat = read_chat("12:58 Ann\n12:59 \u{2068}Ann\u{2069}\n1:00\u{2009}PM Ann\n13:01 Ann\u{200b}")
  expect chat.people == ["Ann"] and log_of(chat)[2] == "1970-01-01T13:00 Ann"
}

test "each line is read and numbered by itself, however it ends" (ends: List<u8>) {
  style = style_for(each(layouts), stamp_styles[0])
  thread =
    List.filled_by(ends.size, i => Said { at: sunday + day + i * 60, name: names[i % names.size] })
  var pasted = ""
  for i, said in thread {
    pasted.add(line_for(said, style) + line_ends[ends[i] % line_ends.size])
  }

  chat = read_chat(pasted + "the end")
  expect heard_in(chat) == thread
  expect chat.skipped.map(line => (line.line_number, line.text)) == [(ends.size + 1, "the end")]
}

test "a line reads the same with any kind of space, and any invisible mark round its name" {
  style = style_for(each(layouts), "<d> <Month> <year> <12> <AM>")
  thread = [Said { at: sunday + 13 * 3600, name: "Ann Lee" }]
  for space in characters_where(character => unicode.category(character) == :space_separator) {
    expect heard_in(read_chat(line_for(thread[0], style).replace(" ", space))) == thread
  }

  for mark in characters_where(unicode.is_default_ignorable) {
    expect heard_in(read_back([Said { ..thread[0], name: "{mark}Ann Lee{mark}" }], style)) == thread
  }
}

// Lines that are left out.

test "a line has a time even if that can't be read with what follows it" {
  expect has_time(each("9:03", "see you at 10：30.", "room 4, 9:02 pm-bot", "9:00-10:00"))
  expect not has_time(each("", "hello", "Jan 4", "won 3:1", "24:00", "123:45"))
}

test "each line that isn't blank is a heading, part of a message or reported" (picks: List<u8>) {
  pasted = picks.map(pick => pieces[pick % pieces.size]).join("")
  chat = read_chat(pasted)
  lines = read_lines(pasted.lines()).lines
  is_listed = List.filled_by(lines.size, i => chat.skipped.any(line => line.line_number == i + 1))
  passed = List.filled_by(lines.size, i => lines[i] is :heading(_) | :name and not is_listed[i])
  expect passed.count(is_passed => is_passed) + chat.messages.size + chat.skipped.size
    == pasted.lines().count(line => not line.is_blank())
  expect Set.of(chat.messages.map(message => chat.people[message.sender])).size == chat.people.size
}

test "the dialog gives the reason for each line that's left out" with test_tabs {
  tab = open_lines(
    "08:59 Ann|2027-01-04 09:00 Ann|09:01|2027-01-04 09:02 Bob|2027-02-30 09:03 Bob|"
      + "2027-01-04 09:04 Ann|2027-01-04 09:05 Bob|lunch 12:30|hello"
  )
  expect text_of(tab, "summary") == "4 lines with a time and 1 other line will be left out"
  tab.click(css("details summary"))
  expect tab.texts(css("details li")) == [
    "Line 1 has no date on it or above it: 08:59 Ann",
    "Line 3 has only a time, and doesn't closely follow a message: 09:01",
    "Line 5 needs a real date: 2027-02-30 09:03 Bob",
    "Line 8 looks like a notice or a message's text: lunch 12:30",
    "Line 9 doesn't have a time and a sender: hello",
  ]
  expect replay_draft(tab)
    == ["09:00 · Ann", "09:02 · Bob", "09:04 · Ann", "09:05 · Bob"].map(said => "Mon 4 Jan, {said}")
  expect text_of(tab, ".storm h2") == "Duet, 4 messages"
}
