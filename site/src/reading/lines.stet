// Works out what each pasted line says.
import unicode
import ./badges { after_badges, without_badges }
import ./bylines { Look, false_headings, with_todays_looks }
import ./clock { ClockTime, Found, find_time, mentions_time }
import ./dates {
  DateOrder, WrittenDate, take_first_date, take_last_date, take_late_year, take_weekday,
}
import ./follow_ups { FollowUp, with_follow_ups }
import ./headings { Heading, read_heading }
import ./labels { labels_in }
import ./leftovers { has_leftovers }
import ./lost_senders { likeness_of }
import ./marks { date_ends, marks_round_time, padding }
import ./quotes { Candidate, quoted_among }
import ./senders {
  Layout, Sender, empty_cells_in, find_sender, has_bar_after_name, name_alone, without_cells,
}

pub data Stamp {
  date: WrittenDate?,
  time: ClockTime,
  name: Text,
  layout: Layout,
  has_text: Bool,
  look: Look,
}

pub type Line =
  | blank
  | heading(Heading)
  // The name of the stamp that's on the next line.
  | name
  | stamped(Stamp)
  | follow_up(FollowUp)
  // An unindented time with nothing beside it, which isn't a follow-up.
  | lone_time(ClockTime)
  // A line with a time, a name and text, which isn't written as the messages are.
  | quoted
  // Any other line that has a time. It may seem to be a sender's as it stands, or else if it has
  // their look. With no look, it's a sentence.
  | unread(look: Look?, is_sender: Bool)
  | other

// A line that's been cut at its date and time, but whose sender may depend on the other lines.
type Draft = blank | heading(Heading) | untimed(Text) | timed(Timed)

pub data Timed {
  before: Text,
  weekday: Weekday?,
  date: WrittenDate?,
  date_text: Text,
  time: ClockTime,
  after: Text,
}

// A word at the end of `before` that could be a weekday, and the text that leads up to it.
pub data Weekday { number: Int, lead: Text }

// "Wei Sun 3 Jan 2027 9:02" may be from Wei, and "9:02 Ann | HR" from Ann. That depends on how the
// rest of the paste is written. So does whether an empty cell after the time is a missing sender,
// or a spare one that no line fills.
data Habits { has_weekdays: Bool, bar_ends_name: Bool, spare_cells: Int }

pub fn read_lines(pasted: [Str], order: DateOrder? = none) -> List<Line> {
  claim result.size == pasted.size

  // Only an empty line is blank, and one that has a time is never passed over as a heading.
  claim every i, text in pasted { (result[i] == :blank) == plain_text(text).is_blank() }
  claim every i, text in pasted {
    if result[i] is :heading(_) { find_time(plain_text(text)) is none }
  }

  claim every i, text in pasted {
    if result[i] is :stamped(stamp) { find_time(plain_text(text))?.time == stamp.time }
  }

  claim every i, text in pasted {
    if result[i] is :follow_up(follow_up) {
      find_time(plain_text(text))?.time == follow_up.written and follow_up.is_timed_by(result)
    }
  }

  // A line that's taken for a name does give the one below it its sender.
  claim every i, text in pasted {
    if result[i] is :name {
      result.get(i + 1) is some(:stamped(stamp)) and name_alone(plain_text(text)) == stamp.name
    }
  }

  drafts = pasted.map(text => draft_of(text, order))
  lines = with_todays_looks(lines_from(drafts))
  unlabeled = as_text(lines, labels_in(lines))
  with_follow_ups(as_text(unlabeled, false_headings(unlabeled)))
}

// Makes the lines at these indexes a message's text.
pub fn as_text(lines: [Line], said: Set<Int>) -> List<Line> {
  List.filled_by(lines.size, i => if said.has(i) { Line.other } else { lines[i] })
}

pub fn stamps_in(lines: [Line]) -> List<Stamp> {
  lines.filter_map(line => if line is :stamped(stamp) { some(stamp) } else { none })
}

pub fn Line.is_undated(self) -> Bool { self is :stamped(stamp) and stamp.date is none }

pub fn Line.time(self) -> ClockTime? {
  match self {
    :stamped(stamp) => stamp.time
    :follow_up(follow_up) => follow_up.time
    else => none
  }
}

pub fn has_time(pasted: Str) -> Bool { mentions_time(plain_text(pasted)) }

fn draft_of(pasted: Str, order: DateOrder?) -> Draft {
  line = plain_text(pasted)
  if line.is_blank() { return :blank }
  found = find_time(line) else {
    return if read_heading(line) is some(heading) { :heading(heading) } else { :untimed(line) }
  }

  // A badge stands where the indent would be, below its owner's name.
  if after_badges(found.before) is some(rest) {
    lead = " {rest}"
    indented = timed_of(Found { ..found, before: lead }, order)
    if indented.is_indented_time() { return :timed(indented) }
  }

  :timed(timed_of(found, order))
}

fn timed_of(found: Found, order: DateOrder?) -> Timed {
  var before = found.before, after = found.after
  date = take_last_date(edit before)

  // In "Ann Today 9:02, 4/1/27", the date that shares the time's cell shows that Today isn't one.
  may_follow = date.map(early => not early.has_year() and stays_in_cell(after)) else true
  if may_follow and take_date_after_time(found.before, edit after) is some(late) {
    return Timed {
      before: found.before,
      weekday: none,
      date: late,
      date_text: found.after[..found.after.size - after.size],
      time: found.time,
      after,
    }
  }

  whole = take_late_year(edit after, date else :incomplete) else date

  // A late year can show that a weekday is a surname, but not that it's the whole sender.
  known = if before.trim().has(' ') { whole } else { date }
  weekday = weekday_at_end(before, known else :incomplete, order)
  date_text = found.before[before.size..] + found.after[..found.after.size - after.size]
  Timed { before, weekday, date: whole, date_text, time: found.time, after }
}

// A recent date could instead begin a message's text, as in "Ann,9:02,Today is fine", or be
// someone's name, as in "9:02 Jan 2: hello".
fn take_date_after_time(before: Str, edit after: Str) -> WrittenDate? {
  var rest = after
  date = try take_first_date(edit rest)
  is_clear = if before.trim_chars(marks_round_time).trim_chars(padding).is_empty() {
    not rest.starts_with(":")
  } else {
    stays_in_cell(after) and rest.cut_in(date_ends).0.is_blank()
  }

  if not date.has_year() and not is_clear { return none }
  after = rest
  date
}

fn stays_in_cell(after: Str) -> Bool {
  after.trim_prefix(",").starts_with(" ") and not after.trim_start().starts_with("|")
}

fn weekday_at_end(before: Str, date: WrittenDate, order: DateOrder?) -> Weekday? {
  if before.is_empty() or ends_with_bracket(before) or date is :days_ago(_) { return none }
  var lead = before
  number = try take_weekday(edit lead, date, order: order)

  // A word that shares a cell with a name, and not with the date, is part of that name.
  ends_cell = not before.ends_with(" ") or ends_with_padding(before.trim_suffix(", "))
  if ends_cell and not ends_with_padding(lead) { none } else { Weekday { number, lead } }
}

// Spaces don't count, and the start of the line does.
fn ends_with_padding(text: Str) -> Bool {
  text.bytes.last_where(byte => byte != ' ').map(byte => padding.has(byte)) else true
}

fn ends_with_bracket(text: Str) -> Bool { text.ends_with("(") or text.ends_with("[") }

// It takes a trial reading to find the quoted lines, which then have no say in the paste's habits.
fn lines_from(drafts: [Draft]) -> List<Line> {
  claim result.size == drafts.size
  claim every i, draft in drafts {
    match result[i] {
      :blank => draft == :blank
      :heading(_) => draft is :heading(_)
      :name => draft is :untimed(text)
        and result.get(i + 1) is some(:stamped(stamp))
        and name_alone(text) == stamp.name
      :stamped(stamp) => draft is :timed(line) and line.time == stamp.time
      :lone_time(time) => draft is :timed(line) and line.time == time
      :follow_up(_) => false
      else => draft != :blank
    }
  }

  trial = lines_of(drafts, Set())
  quoted = quoted_among(candidates_in(drafts, trial))
  if quoted.is_empty() { trial } else { lines_of(drafts, quoted) }
}

fn lines_of(drafts: [Draft], quoted: Set<Int>) -> List<Line> {
  habits = habits_of(drafts, quoted)
  List.filled_by(drafts.size, i => line_at(drafts, i, habits, quoted))
}

fn candidates_in(drafts: [Draft], trial: [Line]) -> List<Candidate> {
  var found = List<Candidate>()
  for i, draft in drafts {
    :timed(line) = draft else continue
    has_text_below = trial[i + 1..].first_where(below => below is not :blank) is some(:other)
    if trial[i] is :stamped(stamp) {
      found.push(Candidate(i, line, stamp, has_text_below))
    } else if line.stamp(habits_of(drafts[i..i + 1], Set())) is some(stamp) {
      // A quoted line may have hidden a habit that this one needs.
      found.push(Candidate(i, line, stamp, has_text_below))
    }
  }

  found
}

fn habits_of(drafts: [Draft], quoted: Set<Int>) -> Habits {
  var times = 0, dates = 0, dates_with_weekday = 0, bar_ends_name = true
  var weekdays = List<Weekday>(), empty_cells = List<Int>()
  for i, draft in drafts {
    :timed(line) = draft else continue
    if quoted.has(i) { continue }
    times += 1
    if line.date is not none | some(:days_ago(_)) { dates += 1 }
    if line.date is not none and line.weekday is not none { dates_with_weekday += 1 }
    if line.weekday is some(weekday) { weekdays.push(weekday) }
    bar_ends_name = bar_ends_name and has_bar_after_name(line.after)
    if empty_cells_in(line.after) is some(count) { empty_cells.push(count) }
  }

  // A surname stays the same from day to day.
  changes = Set.of(weekdays).size > Set.of(weekdays.map(weekday => weekday.lead)).size
  has_weekdays = 0 < dates == dates_with_weekday or changes and weekdays.size * 2 > times
  Habits { has_weekdays, bar_ends_name, spare_cells: empty_cells.min() else 0 }
}

fn line_at(drafts: [Draft], i: Int, habits: Habits, quoted: Set<Int>) -> Line {
  match drafts[i] {
    :blank => :blank
    :heading(heading) => :heading(heading)
    // The time in "9:02 pm-bot" can't be told from the name.
    :untimed(text) if text[0].is_digit() and mentions_time(text) => :unread(none, true)
    :untimed(_) => if stamp_below_name(drafts, i + 1) is none { :other } else { :name }
    :timed(line) => {
      if stamp_below_name(drafts, i) is some(stamp) { return :stamped(stamp) }
      if quoted.has(i) { return :quoted }
      if line.stamp(habits) is some(stamp) { return :stamped(stamp) }
      above = if drafts.get(i - 1) is some(:untimed(text)) { text[..] } else { "" }
      without_sender(line, above, habits)
    }
  }
}

fn Timed.stamp(self, habits: Habits) -> Stamp? {
  stamp_of(self, sender_of(self, habits), @has_weekday(habits))
}

fn without_sender(line: Timed, above: Str, habits: Habits) -> Line {
  if line.is_indented_time() { return :unread(none, true) }
  is_alone = (line.before.trim_end(), line.after.trim()) is ("", "") | ("[", "]")
  if is_alone and line.date is none { return :lone_time(line.time) }
  lead = line.weekday?.lead else line.before
  if find_sender(lead, line.after, habits.bar_ends_name) is not none { return :unread(none, true) }

  bare = Timed { ..line, before: without_badges(lead) }
  is_time_first = bare.before.trim_chars(padding).is_empty()
  look = Look(bare, if is_time_first { :time_then_name } else { :name_then_time })

  // After just one space, a time with no name is likelier to end a sentence.
  likeness = likeness_of(bare.before, line.after, above)
  if likeness == :sentence and look.gap == :space { return :unread(none, false) }
  :unread(look, likeness == :sender)
}

fn stamp_of(line: Timed, sender: Sender?, has_weekday: Bool = false) -> Stamp? {
  Sender { name, layout, has_text } = try sender
  if has_leftovers(line, name) { return none }
  look = Look(line, layout, has_weekday)
  Stamp { date: line.date, time: line.time, name, layout, has_text, look }
}

fn stamp_below_name(drafts: [Draft], i: Int) -> Stamp? {
  :timed(line) = try drafts.get(i) else return none
  :untimed(above) = try drafts.get(i - 1) else return none
  if not line.is_indented_time() { return none }
  stamp_of(line, Sender { name: try name_alone(above), layout: :name_above_time, has_text: false })
}

// Whether the line is indented, and has only a time and perhaps a date.
fn Timed.is_indented_time(self) -> Bool {
  lead = if @date is not none and @weekday is some(weekday) {
    weekday.lead[..]
  } else {
    @before[..]
  }

  lead.get(0) is some(' ' | '\t')
    and lead.trim_chars(marks_round_time).is_empty()
    and @after.trim_chars(marks_round_time).is_empty()
}

// Beside a recent date, as in "Ann - Mon, Jan 4", a weekday that's set off isn't a surname.
fn Timed.has_weekday(self, habits: Habits) -> Bool {
  weekday = @weekday else return false
  is_set_off = weekday.lead.ends_with("- ") or weekday.lead.ends_with("  ")
  habits.has_weekdays or is_set_off and @date is some(:yearless(..) | :short(..))
}

fn sender_of(line: Timed, habits: Habits) -> Sender? {
  after = without_cells(line.after, habits.spare_cells)
  if_name = find_sender(line.before, after, habits.bar_ends_name)
  weekday = line.weekday else return if_name
  if_weekday = find_sender(weekday.lead, after, habits.bar_ends_name)
  if line.has_weekday(habits) or ends_with_bracket(weekday.lead) or if_name is none {
    // A weekday alone doesn't say which week.
    return if line.date is none { none } else { if_weekday }
  }

  // "Sun, 3 Jan 2027 9:02, Ann" could be from either of them.
  if if_weekday is some(other) and other.layout != :name_then_time { none } else { if_name }
}

// Chat apps export invisible marks, narrow spaces, long dashes and wide colons.
fn plain_text(line: Str) -> Text {
  var plain = ""
  for letter in line.chars {
    match letter {
      '\t' | ' '..='~' => plain.push_char(letter)
      '–' | '—' => plain.push('-')
      '：' => plain.push(':')
      _ if letter.is_space() => plain.push(' ')
      _ if unicode.is_default_ignorable(letter) and not shapes_end_of(plain, letter) => continue
      else => plain.push_char(letter)
    }
  }

  plain
}

// A joiner, a selector or a tag changes the look of the emoji or the script that it follows.
fn shapes_end_of(text: Str, mark: Char) -> Bool {
  text.bytes.last() is some(128..=255)
    and mark is '\u{200c}' | '\u{200d}' | '\u{fe00}'..='\u{fe0f}' | '\u{e0020}'..='\u{e01ef}'
}
