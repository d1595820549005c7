// Cuts a line at its date and time. That takes just the line itself, whereas its sender may depend
// on the others.
import ./badges { after_badges }
import ./clock { ClockTime, Found, find_time }
import ./dates {
  DateOrder, WrittenDate, take_first_date, take_last_date, take_late_year, take_weekday,
}
import ./headings { Heading, read_heading }
import ./marks { date_ends, marks_round_time, padding }
import ./plain { plain_text }

pub type Cut = blank | heading(Heading) | untimed(Text) | timed(Timed)

// A line's date and time, and the text on either side of them.
pub data Timed {
  before: Text,
  weekday: Weekday?,
  date: WrittenDate?,
  date_text: Text,
  time: ClockTime,
  after: Text,
}

// A word at the end of `before` that could be a weekday, and the text that leads up to it.
pub data Weekday { number: Int, lead: Text }

// Whether the line is indented, and has only a time and perhaps a date.
pub fn Timed.is_indented_time(self) -> Bool {
  lead = if @date is not none and @weekday is some(weekday) {
    weekday.lead[..]
  } else {
    @before[..]
  }

  lead.get(0) is some(' ' | '\t')
    and lead.trim_chars(marks_round_time).is_empty()
    and @after.trim_chars(marks_round_time).is_empty()
}

pub fn cut_line(pasted: Str, order: DateOrder?) -> Cut {
  line = plain_text(pasted)
  if line.is_blank() { return :blank }
  found = find_time(line) else {
    return if read_heading(line) is some(heading) { :heading(heading) } else { :untimed(line) }
  }

  // A badge stands where the indent would be, below its owner's name.
  if after_badges(found.before) is some(rest) {
    lead = " {rest}"
    indented = timed_of(Found { ..found, before: lead }, order)
    if indented.is_indented_time() { return :timed(indented) }
  }

  :timed(timed_of(found, order))
}

fn timed_of(found: Found, order: DateOrder?) -> Timed {
  var before = found.before, after = found.after
  date = take_last_date(edit before)

  // In "Ann Today 9:02, 4/1/27", the date that shares the time's cell shows that Today isn't one.
  may_follow = date.map(early => not early.has_year() and stays_in_cell(after)) else true
  if may_follow and take_date_after_time(found.before, edit after) is some(late) {
    return Timed {
      before: found.before,
      weekday: none,
      date: late,
      date_text: found.after[..found.after.size - after.size],
      time: found.time,
      after,
    }
  }

  whole = take_late_year(edit after, date else :incomplete) else date

  // A late year can show that a weekday is a surname, but not that it's the whole sender.
  known = if before.trim().has(' ') { whole } else { date }
  weekday = weekday_at_end(before, known else :incomplete, order)
  date_text = found.before[before.size..] + found.after[..found.after.size - after.size]
  Timed { before, weekday, date: whole, date_text, time: found.time, after }
}

// A recent date could instead begin a message's text, as in "Ann,9:02,Today is fine", or be
// someone's name, as in "9:02 Jan 2: hello".
fn take_date_after_time(before: Str, edit after: Str) -> WrittenDate? {
  var rest = after
  date = try take_first_date(edit rest)
  is_clear = if before.trim_chars(marks_round_time).trim_chars(padding).is_empty() {
    not rest.starts_with(":")
  } else {
    stays_in_cell(after) and rest.cut_in(date_ends).0.is_blank()
  }

  if not date.has_year() and not is_clear { return none }
  after = rest
  date
}

fn stays_in_cell(after: Str) -> Bool {
  after.trim_prefix(",").starts_with(" ") and not after.trim_start().starts_with("|")
}

fn weekday_at_end(before: Str, date: WrittenDate, order: DateOrder?) -> Weekday? {
  if before.is_empty() or ends_with_bracket(before) or date is :days_ago(_) { return none }
  var lead = before
  number = try take_weekday(edit lead, date, order: order)

  // A word that shares a cell with a name, and not with the date, is part of that name.
  ends_cell = not before.ends_with(" ") or ends_with_padding(before.trim_suffix(", "))
  if ends_cell and not ends_with_padding(lead) { none } else { Weekday { number, lead } }
}

// Spaces don't count, and the start of the line does.
fn ends_with_padding(text: Str) -> Bool {
  text.bytes.last_where(byte => byte != ' ').map(byte => padding.has(byte)) else true
}

pub fn ends_with_bracket(text: Str) -> Bool { text.ends_with("(") or text.ends_with("[") }
