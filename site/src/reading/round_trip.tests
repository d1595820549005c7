// Writes whole chats, and reads them back.
import time { Date }
import unicode
import ../rules/kinds { kind_of }
import ../rules/storms { Weather }
import ./chat { read_chat }
import ./tests/writer {
  Remark, Said, apps, copy_day, copy_from, day, heard_in, layouts, line_for, names, read_back,
  read_on, recent_styles, stamp_styles, style_for, sunday, weekday_of,
}

test "every name comes back whole, with its time, in every layout" {
  style = style_for(each(layouts), each(stamp_styles + recent_styles))

  // These begin at midnight, and go on past noon.
  thread = List.filled_by(names.size, i => Said { at: sunday + i * 35 * 60, name: names[i] })
  chat = read_back(thread, style)
  expect chat.skipped == []
  for i, heard in heard_in(chat) { expect heard == thread[i] }
  expect chat.messages.size == thread.size
}

// The page needn't understand these, but it mustn't make people of them.
const foreign_stamps: List<Text> = [
  "<year><mm><dd> <24>",
  "<d> janv. <year> <24>",
  "<d>. Januar <year> <24>",
  "<year>年1月<d>日 <24>",
  "<year>/1/<d> 下午<12>",
  "<dd>.<mm>.<yy> um <24>",
  "<dd><Mon><year> <24>",
]

test "a line with an unfamiliar date comes back whole, or is listed as left out" {
  style = style_for(each(layouts), each(foreign_stamps))
  for name in names {
    thread = [Said { at: sunday + day + 13 * 3600, name }]
    chat = read_back(thread, style)
    expect heard_in(chat) == thread[..1 - chat.skipped.size]
  }
}

// In some layouts, these can't be told from the rest of the line.
const awkward_names: List<Text> = [
  "Sun", "Friday", "Am Lee", "pm-bot", "Lee,Ann", "+44 7700 900123", "+1 555 0100", "Kim to",
  "Ann Today", "Bot 2.0", "555-010-0123", "One Two Three Four Five Six",
]

test "an awkward name comes back whole, with its time, or its line is listed as left out" {
  set_time_limit(120s)
  style = style_for(each(layouts), each(stamp_styles + recent_styles))
  for name in awkward_names {
    thread = [Said { at: sunday, name: "Bob" }, Said { at: sunday + day / 2, name }]
    chat = read_back(thread, style)
    if chat.skipped.is_empty() {
      expect heard_in(chat) == thread
    } else {
      expect heard_in(chat) == thread[..1] and chat.skipped.map(line => line.line_number) == [2]
    }
  }
}

data Turn { speaker: u8, pause: u8 }

test "a pasted storm is a duet just when two names wrote it" (
  turns: List<Turn>,
  first_name: u8,
  start: u32,
  stamp: u8,
) {
  layout = each(layouts)
  style = style_for(layout, stamp_styles[stamp % stamp_styles.size])
  tick = if style.contains("<ss>") { 1 } else { 60 }
  cutoff = 200 * tick
  var at = sunday + Int(start % 1_000_000_000) / tick * tick
  var thread = List<Said>(), casts = List<Set<Text>>()
  for turn in turns {
    at += Int(turn.pause) * tick
    name = names[(Int(first_name) + turn.speaker % 3) % names.size]
    if casts.is_empty() or Int(turn.pause) * tick > cutoff { casts.push(Set()) }
    _ = casts[casts.size - 1].add(name)
    thread.push(Said { at, name })
  }

  chat = read_back(thread, style)

  // If only Wei Sun writes, and only on a Sunday, the text is the same as Wei's with weekdays.
  could_be_weekdays = layout == "<name> <stamp>"
    and not style.contains("<Day>")
    and not style.starts_with("<name> <24>")
    and thread.all(said => said.name.contains(" {weekday_of(said)}"))
  if could_be_weekdays {
    for edit said in thread { said.name = said.name.cut(' ').0 }
  }

  expect heard_in(chat) == thread
  storms = Weather(chat.messages, cutoff).storms
  expect storms.map(storm => kind_of(storm) == :duet) == casts.map(cast => cast.size == 2)
}

test "columns that are empty on every line change nothing, even if a sender is missing" (
  rows: List<u8?>,
  stamp: u8,
) {
  spare = each("\t", "\t ", "\t\"\"").repeat(each(1, 2, 3))
  style = "{stamp_styles[stamp % stamp_styles.size]}{spare}\t<name>{each("", "\thello", "\t\thi")}"
  var thread = List<Said>(), lines = List<Text>(), missing = List<Int>()
  for i, row in [some(stamp)] + rows {
    said = Said {
      at: sunday + day + i * 60,
      name: row.map(pick => names[pick % names.size]) else "",
    }

    lines.push(line_for(said, style))
    if row is none { missing.push(i + 1) } else { thread.push(said) }
  }

  chat = read_chat(lines.join("\n"), order: :day_first)
  expect heard_in(chat) == thread
  expect chat.skipped.map(line => line.line_number) == missing
}

const line_ends: List<Text> = ["\n", "\r\n", "\r", "\u{2028}", "\u{2029}"]

test "each line is read and numbered by itself, however it ends" (ends: List<u8>) {
  style = style_for(each(layouts), stamp_styles[0])
  thread =
    List.filled_by(ends.size, i => Said { at: sunday + day + i * 60, name: names[i % names.size] })
  var pasted = ""
  for i, said in thread {
    pasted.add(line_for(said, style) + line_ends[ends[i] % line_ends.size])
  }

  chat = read_chat(pasted + "the end")
  expect heard_in(chat) == thread
  expect chat.skipped.map(line => (line.line_number, line.text)) == [(ends.size + 1, "the end")]
}

fn characters_where(is_wanted: fn(Char) -> Bool) -> List<Text> {
  var found = List<Text>()
  for code in 0..=0xffff {
    if Char.of(code) is some(character) and is_wanted(character) { found.push("{character}") }
  }

  found
}

test "a line reads the same with any kind of space, and any invisible mark round its name" {
  style = style_for(each(layouts), "<d> <Month> <year> <12> <AM>")
  thread = [Said { at: sunday + 13 * 3600, name: "Ann Lee" }]
  for space in characters_where(character => unicode.category(character) == :space_separator) {
    expect heard_in(read_chat(line_for(thread[0], style).replace(" ", space))) == thread
  }

  for mark in characters_where(unicode.is_default_ignorable) {
    expect heard_in(read_back([Said { ..thread[0], name: "{mark}Ann Lee{mark}" }], style)) == thread
  }
}

test "a week's work chat comes back as it was sent, just as each app copies it" (
  first: Remark,
  more: List<Remark>,
) {
  set_time_limit(120s)
  app = each(apps)

  // It begins shortly before a midnight in the old year, and runs up to the day of the copy.
  made = [first, first, first] + more
  var thread = List<Said>(), at = sunday - 3 * day - 300
  for remark in made {
    if at >= copy_day + day { break }
    thread.push(Said { at, name: ["Ann Lee", "Bob", "Theresa May"][remark.speaker % 3] })
    at += 60 * if remark.pause < 160 { Int(remark.pause) % 13 } else { Int(remark.pause) * 5 }
  }

  // Without its first heading, a copy needs the next day's.
  is_cut = each(false, true) and thread.any(said => said.at / day == thread[0].at / day + 1)
  pasted = copy_from(app, thread, made, not is_cut)
  chat = read_chat(pasted, order: :month_first, copied_on: Date.from_day_number(copy_day / day))
  expect heard_in(chat) == thread
  expect heard_in(read_on(pasted, copy_day + Int(first.pause) * day)).map(said => said.name)
    == thread.map(said => said.name)
}
