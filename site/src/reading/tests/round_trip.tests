// Writes whole chats, and reads them back.
import test_tabs
import time { Date }
import ../../page_helpers { open_lines, replay_draft, storms_in, warnings }
import ../../rules/kinds { kind_of }
import ../../rules/storms { Weather }
import ../chat { read_chat }
import ./writer {
  Remark, Said, apps, copy_day, copy_from, day, heard_in, layouts, names, read_back, read_on,
  recent_styles, stamp_styles, style_for, sunday, weekday_of,
}

data Turn { speaker: u8, pause: u8 }

test "every name comes back whole, with its time, in every layout" {
  style = style_for(each(layouts), each(stamp_styles + recent_styles))

  // These begin at midnight, and go on past noon.
  thread = List.filled_by(names.size, i => Said { at: sunday + i * 35 * 60, name: names[i] })
  chat = read_back(thread, style)
  expect chat.skipped == []
  for i, heard in heard_in(chat) { expect heard == thread[i] }
  expect chat.messages.size == thread.size
}

test "a pasted storm is a duet just when two names wrote it" (
  turns: List<Turn>,
  first_name: u8,
  start: u32,
  stamp: u8,
) {
  layout = each(layouts)
  style = style_for(layout, stamp_styles[stamp % stamp_styles.size])
  tick = if style.contains("<ss>") { 1 } else { 60 }
  cutoff = 200 * tick
  var at = sunday + Int(start % 1_000_000_000) / tick * tick
  var thread = List<Said>(), casts = List<Set<Text>>()
  for turn in turns {
    at += Int(turn.pause) * tick
    name = names[(Int(first_name) + turn.speaker % 3) % names.size]
    if casts.is_empty() or Int(turn.pause) * tick > cutoff { casts.push(Set()) }
    _ = casts[casts.size - 1].add(name)
    thread.push(Said { at, name })
  }

  chat = read_back(thread, style)

  // If only Wei Sun writes, and only on a Sunday, the text is the same as Wei's with weekdays.
  could_be_weekdays = layout == "<name> <stamp>"
    and not style.contains("<Day>")
    and not style.starts_with("<name> <24>")
    and thread.all(said => said.name.contains(" {weekday_of(said)}"))
  if could_be_weekdays {
    for edit said in thread { said.name = said.name.cut(' ').0 }
  }

  expect heard_in(chat) == thread
  storms = Weather(chat.messages, cutoff).storms
  expect storms.map(storm => kind_of(storm) == :duet) == casts.map(cast => cast.size == 2)
}

test "a week's work chat comes back as it was sent, just as each app copies it" (
  first: Remark,
  more: List<Remark>,
) {
  set_time_limit(120s)
  app = each(apps)

  // It begins shortly before a midnight in the old year, and runs up to the day of the copy.
  made = [first, first, first] + more
  var thread = List<Said>(), at = sunday - 3 * day - 300
  for remark in made {
    if at >= copy_day + day { break }
    thread.push(Said { at, name: ["Ann Lee", "Bob", "Theresa May"][remark.speaker % 3] })
    at += 60 * if remark.pause < 160 { Int(remark.pause) % 13 } else { Int(remark.pause) * 5 }
  }

  // Without its first heading, a copy needs the next day's.
  is_cut = each(false, true) and thread.any(said => said.at / day == thread[0].at / day + 1)
  pasted = copy_from(app, thread, made, not is_cut)
  chat = read_chat(pasted, order: :month_first, copied_on: Date.from_day_number(copy_day / day))
  expect heard_in(chat) == thread
  expect heard_in(read_on(pasted, copy_day + Int(first.pause) * day)).map(said => said.name)
    == thread.map(said => said.name)
}

test "one copy may have a stand-up, a bot, a status, a log line and follow-ups" with test_tabs {
  tab = open_lines(
    "Yesterday|Ann|  9:00 AM|stand-up|Today:|docs|Builds|APP  9:01 AM|failed|9:02|passed|"
      + "Bob|:palm_tree:  9:03 AM|it says|2026-12-20 08:58:00 ERROR: disk full|9:04|see?|"
      + "Today|Cy|  9:05 AM|morning"
  )
  tab.type("Copied on", "2027-01-08")
  expect warnings(tab) == ["Line 15", "Line 16"]
  expect replay_draft(tab) == [
    "Thu 7 Jan, 09:00 · Ann",
    "Thu 7 Jan, 09:01 · Builds",
    "Thu 7 Jan, 09:02 · Builds",
    "Thu 7 Jan, 09:03 · Bob",
    "Fri 8 Jan, 09:05 · Cy",
  ]
  expect storms_in(tab) == [
    "Watch storm 1 Thu 7 Jan, 09:00 Pile-on Ann Bob 4 3 min",
    "Watch storm 2 Fri 8 Jan, 09:05 Monologue Cy Cy 1 0 s",
  ]
  tab.click("Mute Builds")
  expect storms_in(tab)[0] == "Watch storm 1 Thu 7 Jan, 09:00 Duet Ann Bob 2 3 min"
}
