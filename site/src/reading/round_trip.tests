// Writes whole chats, and reads them back.
import time { Date }
import unicode
import ../rules/kinds { kind_of }
import ../rules/storms { Weather }
import ./chat { read_chat }
import ./tests/writer {
  Remark, Said, apps, copy_day, copy_from, day, heard_in, layouts, line_for, names, read_back,
  read_on, recent_styles, stamp_styles, style_for, sunday, ten_minutes, weekday_of,
}

test "every name comes back whole, with its time, in every layout" {
  style = style_for(each(layouts), each(stamp_styles + recent_styles))

  // These begin at midnight, and go on past noon.
  thread = List.filled_by(names.size, i => Said { at: sunday + i * 35 * 60, name: names[i] })
  chat = read_back(thread, style)
  expect chat.skipped == []
  for i, heard in heard_in(chat) { expect heard == thread[i] }
  expect chat.messages.size == thread.size
}

// The page needn't understand these, but it mustn't make people of them.
const foreign_stamps: List<Text> = [
  "<year><mm><dd> <24>",
  "<d> janv. <year> <24>",
  "<d>. Januar <year> <24>",
  "<year>年1月<d>日 <24>",
  "<year>/1/<d> 下午<12>",
  "<dd>.<mm>.<yy> um <24>",
  "<dd><Mon><year> <24>",
]

test "a line with an unfamiliar date comes back whole, or is listed as left out" {
  style = style_for(each(layouts), each(foreign_stamps))
  for name in names {
    thread = [Said { at: sunday + day + 13 * 3600, name }]
    chat = read_back(thread, style)
    expect heard_in(chat) == thread[..1 - chat.skipped.size]
  }
}

// In some layouts, these can't be told from the rest of the line.
const awkward_names: List<Text> = [
  "Sun", "Friday", "Am Lee", "pm-bot", "Lee,Ann", "+44 7700 900123", "+1 555 0100", "Kim to",
  "Ann Today", "Bot 2.0", "555-010-0123", "One Two Three Four Five Six",
]

test "an awkward name comes back whole, with its time, or its line is listed as left out" {
  set_time_limit(120s)
  style = style_for(each(layouts), each(stamp_styles + recent_styles))
  for name in awkward_names {
    thread = [Said { at: sunday, name: "Bob" }, Said { at: sunday + day / 2, name }]
    chat = read_back(thread, style)
    if chat.skipped.is_empty() {
      expect heard_in(chat) == thread
    } else {
      expect heard_in(chat) == thread[..1] and chat.skipped.map(line => line.line_number) == [2]
    }
  }
}

data Turn { speaker: u8, pause: u8 }

test "a pasted storm is a duet just when two names wrote it" (
  turns: List<Turn>,
  first_name: u8,
  start: u32,
  stamp: u8,
) {
  layout = each(layouts)
  style = style_for(layout, stamp_styles[stamp % stamp_styles.size])
  tick = if style.contains("<ss>") { 1 } else { 60 }
  cutoff = 200 * tick
  var at = sunday + Int(start % 1_000_000_000) / tick * tick
  var thread = List<Said>(), casts = List<Set<Text>>()
  for turn in turns {
    at += Int(turn.pause) * tick
    name = names[(Int(first_name) + turn.speaker % 3) % names.size]
    if casts.is_empty() or Int(turn.pause) * tick > cutoff { casts.push(Set()) }
    _ = casts[casts.size - 1].add(name)
    thread.push(Said { at, name })
  }

  chat = read_back(thread, style)

  // If only Wei Sun writes, and only on a Sunday, the text is the same as Wei's with weekdays.
  could_be_weekdays = layout == "<name> <stamp>"
    and not style.contains("<Day>")
    and not style.starts_with("<name> <24>")
    and thread.all(said => said.name.contains(" {weekday_of(said)}"))
  if could_be_weekdays {
    for edit said in thread { said.name = said.name.cut(' ').0 }
  }

  expect heard_in(chat) == thread
  storms = Weather(chat.messages, cutoff).storms
  expect storms.map(storm => kind_of(storm) == :duet) == casts.map(cast => cast.size == 2)
}

test "columns that are empty on every line change nothing, even if a sender is missing" (
  rows: List<u8?>,
  stamp: u8,
) {
  spare = each("\t", "\t ", "\t\"\"").repeat(each(1, 2, 3))
  style = "{stamp_styles[stamp % stamp_styles.size]}{spare}\t<name>{each("", "\thello", "\t\thi")}"
  var thread = List<Said>(), lines = List<Text>(), missing = List<Int>()
  for i, row in [some(stamp)] + rows {
    said = Said {
      at: sunday + day + i * 60,
      name: row.map(pick => names[pick % names.size]) else "",
    }

    lines.push(line_for(said, style))
    if row is none { missing.push(i + 1) } else { thread.push(said) }
  }

  chat = read_chat(lines.join("\n"), order: :day_first)
  expect heard_in(chat) == thread
  expect chat.skipped.map(line => line.line_number) == missing
}

const line_ends: List<Text> = ["\n", "\r\n", "\r", "\u{2028}", "\u{2029}"]

test "each line is read and numbered by itself, however it ends" (ends: List<u8>) {
  style = style_for(each(layouts), stamp_styles[0])
  thread =
    List.filled_by(ends.size, i => Said { at: sunday + day + i * 60, name: names[i % names.size] })
  var pasted = ""
  for i, said in thread {
    pasted.add(line_for(said, style) + line_ends[ends[i] % line_ends.size])
  }

  chat = read_chat(pasted + "the end")
  expect heard_in(chat) == thread
  expect chat.skipped.map(line => (line.line_number, line.text)) == [(ends.size + 1, "the end")]
}

fn characters_where(is_wanted: fn(Char) -> Bool) -> List<Text> {
  var found = List<Text>()
  for code in 0..=0xffff {
    if Char.of(code) is some(character) and is_wanted(character) { found.push("{character}") }
  }

  found
}

test "a line reads the same with any kind of space, and any invisible mark round its name" {
  style = style_for(each(layouts), "<d> <Month> <year> <12> <AM>")
  thread = [Said { at: sunday + 13 * 3600, name: "Ann Lee" }]
  for space in characters_where(character => unicode.category(character) == :space_separator) {
    expect heard_in(read_chat(line_for(thread[0], style).replace(" ", space))) == thread
  }

  for mark in characters_where(unicode.is_default_ignorable) {
    expect heard_in(read_back([Said { ..thread[0], name: "{mark}Ann Lee{mark}" }], style)) == thread
  }
}

// How a line's real time follows from that of the line above it.
type Move = late(u16) | soon(u16) | much_later(u32) | new_heading(u32)

// A heading is a day on from the last message, and what's below it can be at any time of that day.
fn moved(at: Int, move: Move) -> Int {
  midnight = at / day * day
  match move {
    :late(seconds) => max(at - Int(seconds) % (ten_minutes + 1), midnight)
    :soon(seconds) => at + Int(seconds) % 3600
    :much_later(seconds) => at + day - ten_minutes - 1 - Int(seconds) % (day - ten_minutes)
    :new_heading(seconds) => midnight + day + Int(seconds) % day
  }
}

test "undated lines come back at their real times, though some are late" (moves: List<Move>) {
  style = each("<24>:<ss> <name>", "<name>  <12>:<ss> <AM>\nhello", "[<24>:<ss>] <name>: hi")
  heading = each("<d> <Month> <year>\n", "<Day>, <Month> <d>\n")
  var thread: List<Said> = [Said { at: sunday + day - 60, name: "Ann" }]
  var pasted = line_for(thread[0], heading + style)
  for i, move in moves {
    said = Said { at: moved(thread[i].at, move), name: names[i % 3] }

    // A date with no year is within a year of the copy.
    if not heading.contains("<year>") and said.at >= sunday + 365 * day { break }
    pasted.add("\n" + line_for(said, if move is :new_heading(_) { heading + style } else { style }))
    thread.push(said)
  }

  expect heard_in(read_on(pasted, thread[thread.size - 1].at)) == thread
}

// From half past twelve, each is from ten minutes before the last to three hours after it.
fn unhurried_thread(pauses: [u8]) -> List<Said> {
  var thread: List<Said> = [Said { at: sunday + day + 12 * 3600 + 1800, name: "Ann" }]
  for i, pause in pauses {
    thread.push(Said { at: thread[i].at + (Int(pause) % 39 - 2) * 300, name: names[i % 3] })
  }

  thread
}

fn without_halves(thread: [Said]) -> Text {
  "4 January 2027\n" + thread.map(said => line_for(said, "<12> <name>\n")).join("")
}

test "a chat with no AM or PM comes back at its real times, day and night" (pauses: List<u8>) {
  // These aren't messages, so their hours say nothing about the chat's clock.
  (top, bottom) =
    each(("", ""), ("13:00 Ann\n31/2/27\n", "31/2/27 0:15 Ann"), ("", "see you at 2:00 PM"))
  thread = unhurried_thread(pauses)
  expect heard_in(read_chat(top + without_halves(thread) + bottom)) == thread
}

test "one message that shows its half of the day keeps every hour as written" (pauses: List<u8>) {
  line = each("", "2027-01-04 ") + each("0:30", "13:00", "9:00 AM", "12:30 PM") + " Ann\n"
  thread = unhurried_thread(pauses)
  pasted = without_halves(thread)
  first = read_chat("3 January 2027\n" + line + pasted).messages[1..].map(message => message.at)
  last = read_chat(pasted + line).messages[..thread.size].map(message => message.at)
  for times in [first, last] {
    expect times.map(at => at % day) == thread.map(said => (said.at - 3600) % (day / 2) + 3600)
  }
}

test "a week's work chat comes back as it was sent, just as each app copies it" (
  first: Remark,
  more: List<Remark>,
) {
  set_time_limit(120s)
  app = each(apps)

  // It begins shortly before a midnight in the old year, and runs up to the day of the copy.
  made = [first, first, first] + more
  var thread = List<Said>(), at = sunday - 3 * day - 300
  for remark in made {
    if at >= copy_day + day { break }
    thread.push(Said { at, name: ["Ann Lee", "Bob", "Theresa May"][remark.speaker % 3] })
    at += 60 * if remark.pause < 160 { Int(remark.pause) % 13 } else { Int(remark.pause) * 5 }
  }

  // Without its first heading, a copy needs the next day's.
  is_cut = each(false, true) and thread.any(said => said.at / day == thread[0].at / day + 1)
  pasted = copy_from(app, thread, made, not is_cut)
  chat = read_chat(pasted, order: :month_first, copied_on: Date.from_day_number(copy_day / day))
  expect heard_in(chat) == thread
  expect heard_in(read_on(pasted, copy_day + Int(first.pause) * day)).map(said => said.name)
    == thread.map(said => said.name)
}

// Each has a full date and a time. The page has to understand the first kind, but not the second.
const late_year_stamps: List<Text> = [
  "<Day> <Mon> <d> <24>:<ss> <year>",
  "<Day> <Mon> <dd> <24>:<ss> UTC <year>",
  "<d> <Month> <12> <AM> <year>",
  "<Mon> <d>, <12> <AM>, <year>",
  "<dd>/<mm> <24> <year>",
  "<Mon> <d>, <yy> <24>",
]

const odd_stamps: List<Text> = [
  "<Day> <Mon> <d> <24>:<ss> IST <year>",
  "<Day> <Mon> <d> <24>:<ss> <year> +0100",
  "<Day> <Mon> <d> <24>:<ss> <year> UTC",
  "<Mon> <d> <24> <yy>",
  "<d> <Mon> <yy> <24>",
  "<d>. <Mon> <yy>, <24>",
  "<d> <Mon> '<yy> <24>",
  "<Mon> <d> '<yy> <24>",
  "<d>th of <Month> <yy> <24>",
  "<d>th of <Month> <year> <24>",
  "<year> <Mon> <d> <24>",
  "<year>, <d> <Mon> <24>",
  "<Mon>-<d>-<yy> <24>",
  "<Mon>-<d>-<year> <24>",
  "<dd><Mon><yy> <24>",
  "<dd>/<mm> <year> <24>",
  "<dd> <mm> <year> <24>",
  "<dd> <mm> <yy> <24>",
  "<d> janv. <yy> <24>",
  "<d>. Januar <yy> <24>",
  "<year>. <mm>. <dd>. <24>",
  "<24> <d> <Mon> <yy>",
  "<24> <Mon> <d> <yy>",
  "<24> <dd>/<mm> <year>",
  "<24> <year> <Mon> <d>",
]

const unknown_zones: List<Text> = [
  " IST", " ET", " CHADT", " Z", " +03", " (IST)", " America/New_York", " Etc/GMT+5",
  " America/Argentina/Buenos_Aires", " +0530 IST", "+01:00[Europe/Paris]",
]

const bare_layouts: List<Text> = [
  "<stamp> <name>", "<stamp> - <name>", "[<stamp>] <name>", "<name> <stamp>", "<name>, <stamp>",
  "<name>\t<stamp>", "<name> (<stamp>)", "<stamp>: <name>", `"<stamp>",<quoted>`,
]

const cell_layouts: List<Text> = [
  "<stamp>\t<name>", "<stamp> | <name>", "<stamp>|<name>", "<stamp>,<name>", "[<stamp>]\t<name>",
]

// Returns the lines that neither come back exactly nor are listed, and how many are listed.
fn misread_in(style: Str, start: u32) -> (List<Text>, Int) {
  first = sunday + (Int(start % 20_000) - 5000) * day + Int(start % 1440) * 60
  thread =
    List.filled_by(3, i => Said { at: first + i * 13 * 3600, name: ["Ann", "Bob Ray"][i % 2] })
  chat = read_back(thread, style)
  kept = List.filled_by(3, i => i).filter(i => chat.skipped.all(line => line.line_number != i + 1))
  is_right = heard_in(chat) == kept.map(i => thread[i])
  (if is_right { [] } else { [line_for(thread[0], style)] }, chat.skipped.size)
}

test "a year after the time, or one of two digits, comes back with its name" (start: u32) {
  stamp = each(late_year_stamps)
  for layout in bare_layouts + cell_layouts {
    expect misread_in(layout.replace("<stamp>", stamp), start) == ([], 0)
  }
}

test "a full date, a time and a name come back exactly, or are listed" (start: u32) {
  set_time_limit(120s)
  zoned = unknown_zones.flat_map(zone => {
    ["<year>-<mm>-<dd> <24>:<ss>{zone}", "<Day> <Mon> <d> <24>:<ss>{zone} <year>"]
  })

  // After only a space, an unknown word stays in the name.
  styles = (bare_layouts + cell_layouts).flat_map(layout => {
    (if cell_layouts.has(layout) { odd_stamps + zoned } else { odd_stamps }).map(
      stamp => layout.replace("<stamp>", stamp)
    )
  })

  expect styles.flat_map(style => misread_in(style, start).0) == []
}
