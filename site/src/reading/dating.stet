// Decides how a whole paste is dated, without knowing when it was copied.
import ./bylines { Paste }
import ./dates { DateOrder, WrittenDate, likely_order }
import ./lines { Line }
import ./looks { Look }
import ./members { Members }

// Weekdays alone only number the days.
pub fn has_dates(lines: [Line], members: Members) -> Bool {
  lines.any(line => {
    date_that_counts(line, members) is some(date)
      and (date.has_year() or date is not :weekday(_) and date.could_exist())
  })
}

// Some apps have no headings, and give every byline a date but today's.
pub fn implies_today(paste: Paste, members: Members) -> Bool {
  paste.byline_looks is not none
    and paste.lines.all(line => line is not :heading(_))
    and has_dates(paste.lines, members)
}

// The paste's first date, if that's a heading and is real.
pub fn opening_heading(lines: [Line], members: Members, order: DateOrder) -> WrittenDate? {
  first = try lines.first_where(line => date_that_counts(line, members) is not none)
  if first is :heading(heading) and heading.date.exists(order) { heading.date } else { none }
}

// Returns none unless the paste has a date such as 4/1/27, or 4/1 beside a member's time.
pub fn guessed_order(lines: [Line], members: Members) -> DateOrder? {
  var written = List<WrittenDate>(), stamped = List<WrittenDate>(), looks = Set<Look>()
  for line in lines {
    if line is :stamped(stamp) and date_that_counts(line, members) is not none {
      _ = looks.add(stamp.look)
    }
  }

  has_text = lines.any(line => line is :other or line is :stamped(stamp) and stamp.has_text)
  for line in lines {
    date = date_on(line) else continue

    // An app dates its notices as it does its messages, but a quoted line may be from anywhere.
    could_be_quoted = has_text and line is :stamped(stamp) and not looks.has(stamp.look)
    if (could_be_quoted or not date.has_year()) and date_that_counts(line, members) is none {
      continue
    }

    written.push(date)
    if line is :stamped(_) and date.needs_order() { stamped.push(date) }
  }

  if not written.any(date => date.needs_order()) { return none }

  // A date on a line by itself may be something that was said, so the messages' own dates come
  // first.
  stamps = lines.count(line => line is :stamped(_))
  likely_order(if stamped.size * 2 > stamps { stamped } else { written })
}

// A date that's quoted in someone's text doesn't count.
fn date_that_counts(line: Line, members: Members) -> WrittenDate? {
  date = try date_on(line)
  if line is :stamped(stamp) and not members.has(stamp.name) { return none }
  date
}

fn date_on(line: Line) -> WrittenDate? {
  match line {
    :heading(heading) => heading.date
    :stamped(stamp) => stamp.date
    else => none
  }
}
