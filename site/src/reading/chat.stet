// Reads a whole pasted thread into people and messages, and accounts for the lines that it skips.
import time { Date }
import unicode
import ../rules/pauses { day, hour, minute }
import ../rules/storms { Message }
import ./clock { ClockTime }
import ./dates { DateOrder, WrittenDate }
import ./dating
import ./follow_ups { FollowUp }
import ./headings { Heading }
import ./lines { Line, Stamp, has_time, read_lines, stamps_in }
import ./members { members_of, needs_own_date }
import ./recent { day_of }
import ./undated { Above, time_below, time_today }

const today = WrittenDate.days_ago(0)

pub table Problem | explanation: Str {
  no_stamp        | "doesn't have a time and a sender"
  bad_date        | "needs a real date"
  no_date         | "has no date on it or above it"
  no_sender       | "has only a time, and doesn't closely follow a message"
  out_of_place    | "looks like a notice or a message's text"
}

pub data Skipped { key line_number: Int, text: Text, problem: Problem }

// Splits the lines into those that have a time, which may be lost messages, and the rest.
pub fn timed_and_untimed(skipped: [Skipped]) -> (List<Skipped>, List<Skipped>) {
  claim result.0 == skipped.filter(line => has_time(line.text))
  claim result.1 == skipped.filter(line => not has_time(line.text))

  var timed = List<Skipped>(), untimed = List<Skipped>()
  for line in skipped {
    if has_time(line.text) { timed.push(line) } else { untimed.push(line) }
  }

  (timed, untimed)
}

pub type Chat {
  pub readonly people: List<Text> = [],
  pub readonly messages: List<Message> = [],
  // The number of the line that each message came from.
  sources: ProofOnly<List<Int>> = proof_only([]),
  pub readonly skipped: List<Skipped> = [],
  // Without dates, the chat begins on day 0.
  pub readonly has_dates: Bool = false,
  // This is none unless the chat has a date such as 4/1/27.
  pub readonly date_order: DateOrder? = none,
  // Whether any message's day goes by when the chat was copied.
  pub readonly has_recent_dates: Bool = false,
}
  claim @sources.size == @messages.size
  claim every message in @messages { message.sender < @people.size }
  // Nobody is counted as two people.
  claim every j in 0..@people.size {
    every i in 0..j { not is_same_name(@people[i], @people[j]) }
  }

pub spec fn is_same_name(a: Str, b: Str) -> Bool { unicode.name_key(a) == unicode.name_key(b) }

spec fn Chat.has_sender_of(self, message: Message, line: Line) -> Bool {
  line is :stamped(stamp) and is_same_name(@people[message.sender], stamp.name)
}

spec fn follows_up(above: Message, message: Message) -> Bool {
  message.sender == above.sender and 0 <= message.at - above.at <= 10 * minute
}

// The message is at the line's time of day in the home zone. Only a line with no date can be twelve
// hours from that, and only on a twelve-hour clock.
spec fn Reader.has_time_of(self, message: Message, line: Line) -> Bool {
  clock = line.time() else return false
  turn = if @is_twelve_hour and own_date(line) is none { 12 * hour } else { day }
  (message.at - @clock_of(clock)).floor_mod(turn) == 0
}

spec fn own_date(line: Line) -> WrittenDate? {
  if line is :stamped(stamp) { stamp.date } else { none }
}

spec fn Reader.clock_of(self, clock: ClockTime) -> Int {
  clock.since_midnight + @home_offset - (clock.offset else @home_offset)
}

// When a line with no date was sent, given the time of the message above it.
spec fn Reader.is_time_below(self, above: Int, line: Line, at: Int) -> Bool {
  opaque

  :stamped(stamp) = line else return false
  clock = @clock_of(stamp.time).floor_mod(day)
  pause_if_later = (clock + 12 * hour - above + 10 * minute).floor_mod(day) - 10 * minute
  if @is_twelve_hour and pause_if_later <= 3 * hour { return at == above + pause_if_later }
  is_next_day = clock < above.floor_mod(day) - 10 * minute
  at == (above.floor_div(day) + if is_next_day { 1 } else { 0 }) * day + clock
}

// If the message is from an undated line that's straight below another message's, it keeps the rule
// above. It's never put more than ten minutes before that one, or a day or more after it.
spec fn Reader.follows_on(self, chat: Chat, lines: [Line], i: Int) -> Bool {
  (above, at, line) = (chat.messages[i - 1].at, chat.messages[i].at, lines[chat.sources[i] - 1])
  if chat.sources[i] == chat.sources[i - 1] + 1 and line.is_undated() {
    @is_time_below(above, line, at) and -10 * minute <= at - above < day
  } else {
    true
  }
}

spec fn Reader.allows_undated(self, line: Line) -> Bool {
  not @needs_own_date
    and line is :stamped(stamp)
    and stamp.date is none
    and @members.has(unicode.name_key(stamp.name))
}

spec fn is_dated_by_member(line: Line, order: DateOrder?, members: Set<Text>) -> Bool {
  line is :stamped(stamp)
    and members.has(unicode.name_key(stamp.name))
    and stamp.date is some(written)
    and written.exists(order else :day_first)
}

spec fn Chat.accounts_for(self, line: Line, number: Int) -> Bool {
  is_message = @sources.has(number)
  is_listed = @skipped.any(listed => listed.line_number == number)
  match line {
    :blank => not is_message and not is_listed
    :heading(_) => not is_message
    :name => not is_message and @sources.has(number + 1) != is_listed
    :stamped(_) | :follow_up(_) => is_message != is_listed
    :lone_time(_) | :unread(..) | :other => is_listed and not is_message
  }
}

pub fn Chat.messages_by_person(self) -> List<Int> {
  claim result.size == @people.size
  claim every person in 0..@people.size {
    result[person] == @messages.count(message => message.sender == person)
  }

  // Every message is credited to somebody, once.
  claim result.sum() == @messages.size

  var sent = List.filled(@people.size, 0)
  for message in @messages { sent[message.sender] += 1 }
  sent
}

// A caller whose text has no recent dates, such as the sample, needn't say when it was copied.
pub fn read_chat(
  pasted: Str,
  order: DateOrder? = none,
  copied_on: Date = Date.from_day_number(0),
) -> Chat {
  read_all(pasted, order).dated(copied_on)
}

// This settles everything but the days, so when the chat was copied has no say in the rest.
fn read_all(pasted: Str, order: DateOrder?) -> Reader {
  spec written = with_plain_line_ends(pasted).lines()
  spec meanings = read_lines(written, order: order)
  spec start = Reader(meanings, order)

  // Each line gives a message its sender or its time, or is a heading, blank or listed as left out.
  claim every i in 0..written.size { result.chat.accounts_for(meanings[i], i + 1) }

  // The messages keep the order of their lines, and no line is a message twice or listed twice.
  claim every i in 1..result.chat.sources.size {
    result.chat.sources[i - 1] < result.chat.sources[i]
  }

  claim every i in 1..result.chat.skipped.size {
    result.chat.skipped[i - 1].line_number < result.chat.skipped[i].line_number
  }

  // Nothing is made up, and a line that's left out is listed as it was written.
  claim every number in result.chat.sources { 1 <= number <= written.size }
  claim every listed in result.chat.skipped { written.get(listed.line_number - 1) == listed.text }

  // Each message is from the person that its line names, or follows up the one above it.
  claim every i, message in result.chat.messages {
    if meanings[result.chat.sources[i] - 1] is :follow_up(_) {
      i > 0 and follows_up(result.chat.messages[i - 1], message)
    } else {
      result.chat.has_sender_of(message, meanings[result.chat.sources[i] - 1])
    }
  }

  // Each message is at the time that its line gives.
  claim result.chat.date_order == start.chat.date_order
  claim every i, message in result.chat.messages {
    start.has_time_of(message, meanings[result.chat.sources[i] - 1])
  }

  // A line with a real date, a time and a member's name is never left out.
  claim every i, line in meanings {
    if is_dated_by_member(line, result.chat.date_order, start.members) {
      result.chat.sources.has(i + 1)
    }
  }

  // Where messages need their own date, a line without one is never a message.
  claim every i, line in meanings {
    if start.needs_own_date and line.is_undated() { not result.chat.sources.has(i + 1) }
  }

  // Anywhere else, a member's is never left out of a chat without dates, or from below a message.
  claim every i, line in meanings {
    if start.allows_undated(line) and (not result.chat.has_dates or result.chat.sources.has(i)) {
      result.chat.sources.has(i + 1)
    }
  }

  // Such a line, straight below a message, is timed by that one.
  claim every i in 1..result.chat.messages.size { start.follows_on(result.chat, meanings, i) }

  plain = with_plain_line_ends(pasted)
  texts = plain.lines()
  lines = read_lines(texts, order: order)
  var reader = Reader(lines, order)
  for index, line in lines {
    // A name's line is settled with the one below it.
    invariant every i in 0..index {
      reader.chat.accounts_for(
        if i + 1 == index and lines[i] == :name { :blank } else { lines[i] },
        i + 1,
      )
    }

    invariant every number in reader.chat.sources { 1 <= number <= index }
    invariant every listed in reader.chat.skipped { listed.line_number <= index }
    invariant reader.has_settings_of(start)
    invariant if reader.chat.sources.has(index) { reader.chat.sources.last() == index }
    invariant if reader.chat.sources.last() == index {
      reader.chat.messages.last() is some(last) and reader.above == :message(last.at)
    }

    invariant every i in 0..index {
      if is_dated_by_member(lines[i], start.chat.date_order, start.members) {
        reader.chat.sources.has(i + 1)
      }
    }

    invariant every i in 0..index {
      if start.allows_undated(lines[i])
          and (not start.chat.has_dates or reader.chat.sources.has(i)) {
        reader.chat.sources.has(i + 1)
      }
    }

    invariant every i in 1..reader.chat.messages.size { start.follows_on(reader.chat, lines, i) }

    prove if is_dated_by_member(line, start.chat.date_order, start.members) { start.chat.has_dates }
    reader.read(line, index + 1) catch problem {
      if lines.get(index - 1) == :name {
        name = Skipped { line_number: index, text: texts[index - 1], problem: :no_stamp }
        reader.chat.skipped.push(name)
      }

      reader.chat.skipped.push(Skipped { line_number: index + 1, text: texts[index], problem })
    }
  }

  reader
}

fn Reader.dated(self, copied_on: Date) -> Chat {
  order = @chat.date_order else :day_first
  first_day = @first_day(copied_on)
  messages = List.filled_by(@chat.messages.size, i => {
    start = @dates[i].map(date => day_of(date, order, copied_on)) else first_day
    Message { ..@chat.messages[i], at: start * day + @chat.messages[i].at }
  })

  has_recent_dates =
    @dates.any(date => (date else @opening) is some(written) and not written.has_year())
  Chat { ..@chat, messages, has_recent_dates }
}

// The day that messages with no date above them are counted from. In a chat with dates, that puts
// the latest on the day before the opening heading.
fn Reader.first_day(self, copied_on: Date) -> Int {
  heading = @opening else return 0
  var latest: Int? = none
  for i, message in @chat.messages {
    if @dates[i] is none { latest = max(latest else message.at, message.at) }
  }

  day_of(heading, @chat.date_order else :day_first, copied_on) - 1 - (latest else 0).floor_div(day)
}

// A spreadsheet or an editor on a Mac may end its lines in ways that `lines` doesn't know.
fn with_plain_line_ends(pasted: Str) -> Text {
  pasted
    .replace("\r\n", "\n")
    .replace("\r", "\n")
    .replace("\u{2028}", "\n")
    .replace("\u{2029}", "\n")
}

type Reader {
  // Here, a message's time is counted from the start of its date, which is the last one written.
  chat: Chat,
  dates: List<WrittenDate?> = [],
  last_date: WrittenDate? = none,
  // The paste's first date, if that's a heading and is real.
  opening: WrittenDate?,
  members: Set<Text>,
  needs_own_date: Bool,
  implies_today: Bool,
  senders: Map<Text, Size> = Map(),
  // This is none if the day isn't known.
  above: Above?,
  home_offset: Int,
  is_twelve_hour: Bool = false,
  // The number of the line that the last message came from.
  last_source: Int? = none,
  // In a chat without dates, the last heading and the number of its day.
  last_heading: (Heading, Int)? = none,
}
  claim every name_key, person in @senders {
    person < @chat.people.size and unicode.name_key(@chat.people[person]) == name_key
  }
  claim every name in @chat.people { @senders.has(unicode.name_key(name)) }
  claim @chat.has_dates or @above is not none
  claim @dates.size == @chat.messages.size

spec fn Reader.has_settings_of(self, other: Reader) -> Bool {
  identical(@members, other.members)
    and @needs_own_date == other.needs_own_date
    and @implies_today == other.implies_today
    and @opening == other.opening
    and @home_offset == other.home_offset
    and @is_twelve_hour == other.is_twelve_hour
    and @chat.has_dates == other.chat.has_dates
    and @chat.date_order == other.chat.date_order
}

fn Reader.new(lines: [Line], order: DateOrder?) -> Reader {
  claim result.chat.messages.is_empty() and result.chat.skipped.is_empty()
  claim result.needs_own_date == needs_own_date(lines)

  // A message's text has no say in who is a member, or in how dates and times are read.
  needs_date = needs_own_date(lines)
  counted = lines.filter(line => not (needs_date and line.is_undated()))
  members = members_of(counted)
  has_dates = dating.has_dates(lines, members)
  guess = if has_dates { dating.guessed_order(counted, members) } else { none }
  date_order = guess.map(likely => order else likely)
  opening = if has_dates {
    dating.opening_heading(lines, members, date_order else :day_first)
  } else {
    none
  }

  reader = Reader {
    chat: Chat { has_dates, date_order },
    opening,
    members,
    needs_own_date: needs_date,
    implies_today: dating.implies_today(lines, members),
    above: if has_dates and opening is none { none } else { :midnight(0) },
    home_offset: stamps_in(counted).filter_map(stamp => stamp.time.offset).first() else 0,
  }

  Reader { ..reader, is_twelve_hour: has_twelve_hour_clock(reader, lines) }
}

// Only the messages' times count, and it takes a trial reading to tell which lines those are.
fn has_twelve_hour_clock(take trial: Reader, lines: [Line]) -> Bool {
  for index, line in lines {
    trial.read(line, index + 1) catch _ { continue }
    if line is :stamped(stamp) and not stamp.time.is_ambiguous() { return false }
    if line is :follow_up(follow_up) and not follow_up.written.is_ambiguous() { return false }
  }

  true
}

fn Reader.read(edit self, line: Line, number: Int) {
  claim @has_settings_of(old self)
  claim if @chat.has_dates and is_dated_by_member(line, @chat.date_order, @members) { succeeds }
  claim if @needs_own_date and line.is_undated() { fails }
  claim if old @above is not none and @allows_undated(line) { succeeds }
  claim if succeeds and line.is_undated() and old @above is some(:message(last)) {
    @above is some(:message(at))
      and @is_time_below(last, line, at)
      and -10 * minute <= at - last < day
  }

  claim @chat.skipped == old @chat.skipped
  claim every person, name in old @chat.people { @chat.people.get(person) == name }
  claim if succeeds and line is :stamped(_) {
    @chat.sources == old @chat.sources + [number]
      and @chat.messages.last() is some(added)
      and @chat.messages == old @chat.messages + [added]
      and @above == :message(added.at)
      and @chat.has_sender_of(added, line)
      and @has_time_of(added, line)
  } else {
    identical(@chat, old @chat)
  }

  match line {
    :blank | :name => return
    :unread(..) | :other => fail Problem.no_stamp
    :lone_time(_) => fail Problem.no_sender
    :heading(heading) if not @chat.has_dates => @count_days_to(heading)
    :heading(heading) => @turn_to(heading.date)
    :stamped(stamp) => @add_message(stamp, number)
    :follow_up(follow_up) => @add_follow_up(follow_up, number)
  }
}

// A heading such as "Monday" has no date, but it does say that a day has begun.
fn Reader.count_days_to(edit self, heading: Heading) {
  next_day = @chat.messages.last().map(latest => latest.at / day + 1) else 0
  number = @day_number_of(heading) else next_day
  @last_heading = (heading, number)
  @above = :midnight(number * day)
}

fn Reader.day_number_of(self, heading: Heading) -> Int? {
  (last, number) = try @last_heading
  number + try last.days_until(heading)
}

fn Reader.turn_to(edit self, written: WrittenDate) {
  if not @chat.has_dates { fail Problem.bad_date }
  @above = none
  if not written.exists(@chat.date_order else :day_first) { fail Problem.bad_date }
  @above = :midnight(0)
  @last_date = written
}

fn Reader.add_message(edit self, stamp: Stamp, number: Int) {
  name_key = unicode.name_key(stamp.name)
  is_text = @needs_own_date and stamp.date is none
  if is_text or not @members.has(name_key) { fail Problem.out_of_place }
  if stamp.date is some(date) {
    @turn_to(date)
  } else if @implies_today and (@last_date != today or @above is none) {
    @turn_to(today)
  }

  above = @above else fail Problem.no_date
  clock = stamp.time.since_midnight + @home_offset - (stamp.time.offset else @home_offset)
  at = if stamp.date is not none {
    clock
  } else if @implies_today {
    time_today(above, clock, @is_twelve_hour)
  } else {
    time_below(above, clock, @is_twelve_hour)
  }

  sender = copy @senders.get_or_insert(name_key, @chat.people.size)
  if sender == @chat.people.size { @chat.people.push(stamp.name) }
  @push(Message { at, sender }, number)
}

fn Reader.add_follow_up(edit self, follow_up: FollowUp, number: Int) {
  if @needs_own_date { fail Problem.out_of_place }

  // The line that it follows may have been left out.
  if @last_source != follow_up.above + 1 { fail Problem.no_sender }
  last = @chat.messages[@chat.messages.size - 1]
  @push(Message { at: last.at + follow_up.pause, sender: last.sender }, number)
}

fn Reader.push(edit self, message: Message, number: Int) {
  @above = :message(message.at)
  @last_source = number
  @dates.push(@last_date)
  @chat.messages.push(message)
  @chat.sources = proof_only(@chat.sources + [number])
}
