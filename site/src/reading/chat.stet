// Reads a whole pasted thread into people and messages, and accounts for the lines that it skips.
import time { Date }
import unicode
import ../rules/pauses { day, hour, minute }
import ../rules/storms { Message }
import ./bylines { Paste }
import ./clock { ClockTime }
import ./dates { DateOrder, WrittenDate }
import ./dating
import ./follow_up_times { FollowUp }
import ./headings { Heading }
import ./lines { Line, Stamp, is_timed_by, stamps_in }
import ./members { Members, needs_own_date }
import ./passes { read_lines }
import ./plain { has_time }
import ./recent { day_of }
import ./undated { Above, time_below, time_today }

const today = WrittenDate.days_ago(0)

pub table Problem | explanation: Str {
  no_stamp        | "doesn't have a time and a sender"
  bad_date        | "needs a real date"
  no_date         | "has no date on it or above it"
  no_sender       | "has only a time, and doesn't closely follow a message"
  out_of_place    | "looks like a notice or a message's text"
}

pub data Skipped { key line_number: Int, text: Text, problem: Problem }

// Splits the lines into those that have a time, which may be lost messages, and the rest.
pub fn timed_and_untimed(skipped: [Skipped]) -> (List<Skipped>, List<Skipped>) {
  claim result.0 == skipped.filter(line => has_time(line.text))
  claim result.1 == skipped.filter(line => not has_time(line.text))

  var timed = List<Skipped>(), untimed = List<Skipped>()
  for line in skipped {
    if has_time(line.text) { timed.push(line) } else { untimed.push(line) }
  }

  (timed, untimed)
}

pub type Chat {
  pub readonly people: List<Text> = [],
  pub readonly messages: List<Message> = [],
  // The number of the line that each message came from.
  sources: ProofOnly<List<Int>> = proof_only([]),
  pub readonly skipped: List<Skipped> = [],
  // Without dates, the chat begins on day 0.
  pub readonly has_dates: Bool = false,
  // This is none unless the chat has a date such as 4/1/27 or 4/1.
  pub readonly date_order: DateOrder? = none,
  // Whether any message's day goes by when the chat was copied.
  pub readonly has_recent_dates: Bool = false,
}
  claim @sources.size == @messages.size
  claim every message in @messages { message.sender < @people.size }
  // Nobody is counted as two people.
  claim every j in 0..@people.size {
    every i in 0..j { not is_same_name(@people[i], @people[j]) }
  }

pub spec fn is_same_name(a: Str, b: Str) -> Bool { unicode.name_key(a) == unicode.name_key(b) }

spec fn Chat.has_sender_of(self, message: Message, line: Line) -> Bool {
  line is :stamped(stamp) and is_same_name(@people[message.sender], stamp.name)
}

spec fn follows_up(above: Message, message: Message) -> Bool {
  message.sender == above.sender and 0 <= message.at - above.at <= 10 * minute
}

// The message is at the line's time of day in the home zone. Only a line with no date can be twelve
// hours from that, and only on a twelve-hour clock.
spec fn Settings.has_time_of(self, message: Message, line: Line) -> Bool {
  clock = line.time() else return false
  turn = if @is_twelve_hour and own_date(line) is none { 12 * hour } else { day }
  (message.at - @clock_of(clock)).floor_mod(turn) == 0
}

// The date that the line has, or is given for want of one.
spec fn Settings.date_of(self, line: Line) -> WrittenDate? {
  if @implies_today and line.is_undated() { today } else { own_date(line) }
}

// The message is on the day that begins at `midnight`, zones aside.
spec fn Settings.is_on_day(self, message: Message, line: Line, midnight: Int) -> Bool {
  :stamped(stamp) = line else return false
  written = midnight + @clock_of(stamp.time)
  message.at == written or stamp.date is none and message.at == written + 12 * hour < midnight + day
}

// These have the same messages, from the same people and lines, though perhaps on other days.
spec fn Chat.has_lines_of(self, other: Chat) -> Bool {
  @people == other.people
    and @sources == other.sources
    and @skipped == other.skipped
    and @has_dates == other.has_dates
    and @date_order == other.date_order
    and every i, message in @messages { message.sender == other.messages[i].sender }
}

spec fn own_date(line: Line) -> WrittenDate? {
  if line is :stamped(stamp) { stamp.date } else { none }
}

spec fn Settings.clock_of(self, clock: ClockTime) -> Int {
  clock.since_midnight + @home_offset - (clock.offset else @home_offset)
}

// When a line with no date was sent, given the time of the message above it.
spec fn Settings.is_time_below(self, above: Int, line: Line, at: Int) -> Bool {
  opaque

  :stamped(stamp) = line else return false
  clock = @clock_of(stamp.time).floor_mod(day)
  pause_if_later = (clock + 12 * hour - above + 10 * minute).floor_mod(day) - 10 * minute
  if @is_twelve_hour and pause_if_later <= 3 * hour { return at == above + pause_if_later }
  is_next_day = clock < above.floor_mod(day) - 10 * minute
  at == (above.floor_div(day) + if is_next_day { 1 } else { 0 }) * day + clock
}

// If the message is from an undated line that's straight below another message's, it keeps the rule
// above. It's never put more than ten minutes before that one, or a day or more after it. A line
// that's dated Today isn't covered.
spec fn Settings.follows_on(self, chat: Chat, lines: [Line], i: Int) -> Bool {
  (above, at, line) = (chat.messages[i - 1].at, chat.messages[i].at, lines[chat.sources[i] - 1])
  if chat.sources[i] == chat.sources[i - 1] + 1 and line.is_undated() and not @implies_today {
    @is_time_below(above, line, at) and -10 * minute <= at - above < day
  } else {
    true
  }
}

spec fn Settings.is_dated_aright(self, done: Reader, lines: [Line], i: Int) -> Bool {
  line = lines[done.chat.sources[i] - 1]
  if @date_of(line) is some(date) {
    return done.dates[i] == date and @is_on_day(done.chat.messages[i], line, 0)
  }

  is_below = i > 0 and done.chat.sources[i] == done.chat.sources[i - 1] + 1
  if is_below or line is :follow_up(_) {
    i > 0 and done.dates[i] == done.dates[i - 1]
  } else {
    true
  }
}

spec fn Settings.allows_undated(self, line: Line) -> Bool {
  not @members.need_own_date
    and line is :stamped(stamp)
    and stamp.date is none
    and @members.name_keys.has(unicode.name_key(stamp.name))
}

spec fn Settings.is_dated_by_member(self, line: Line) -> Bool {
  line is :stamped(stamp)
    and @members.name_keys.has(unicode.name_key(stamp.name))
    and stamp.date is some(written)
    and written is not :weekday(_)
    and written.exists(@order)
}

// What the reading of a line takes for granted.
spec fn Settings.can_read(self, lines: [Line], i: Int) -> Bool {
  match lines[i] {
    :name => lines.get(i + 1) is some(:stamped(_))
    :follow_up(follow_up) => is_timed_by(follow_up, lines)
    else => @has_dates or not @is_dated_by_member(lines[i])
  }
}

spec fn Chat.lists(self, number: Int) -> Bool {
  @skipped.any(listed => listed.line_number == number)
}

spec fn Chat.accounts_for(self, line: Line, number: Int) -> Bool {
  is_message = @sources.has(number)
  is_listed = @lists(number)
  match line {
    :blank => not is_message and not is_listed
    :heading(_) => not is_message
    :name => not is_message and @sources.has(number + 1) != is_listed
    :stamped(_) | :follow_up(_) => is_message != is_listed
    :lone_time(_) | :quoted | :unread(_) | :other => is_listed and not is_message
  }
}

// A name's line is only settled with the one below it.
spec fn Chat.accounts_up_to(self, lines: [Line], end: Int) -> Bool {
  opaque

  settled = if is_below_name(lines, end) { end - 1 } else { end }
  end <= lines.size
    and (every i in 0..settled { @accounts_for(lines[i], i + 1) })
    and every number: Int {
      number <= settled or not @sources.has(number) and not @lists(number)
    }
}

proof fn one_more_is_accounted_for(before: Chat, after: Chat, lines: [Line], index: Int) {
  require 0 <= index < lines.size and before.accounts_up_to(lines, index)
  require if is_below_name(lines, index) { lines[index] is :stamped(_) }
  require after.sources == before.sources or after.sources == before.sources + [index + 1]
  require every number: Int {
    is_this = number == index + 1 or number == index and is_below_name(lines, index)
    after.lists(number) == (before.lists(number) or is_this and after.lists(index + 1))
  }

  require lines[index] is not :name
    or not after.sources.has(index + 1) and not after.lists(index + 1)
  require lines[index] is :name or after.accounts_for(lines[index], index + 1)

  claim after.accounts_up_to(lines, index + 1)
}

fn is_below_name(lines: [Line], index: Int) -> Bool { lines.get(index - 1) is some(:name) }

pub fn Chat.messages_by_person(self) -> List<Int> {
  claim result.size == @people.size
  claim every person in 0..@people.size {
    result[person] == @messages.count(message => message.sender == person)
  }

  // Every message is credited to somebody, once.
  claim result.sum() == @messages.size

  var sent = List.filled(@people.size, 0)
  for message in @messages { sent[message.sender] += 1 }
  sent
}

// A caller whose text has no recent dates, such as the sample, needn't say when it was copied.
pub fn read_chat(
  pasted: Str,
  order: DateOrder? = none,
  copied_on: Date = Date.from_day_number(0),
) -> Chat {
  spec written = with_plain_line_ends(pasted).lines()
  spec meanings = read_lines(written, order: order).lines
  spec settings = Settings(read_lines(written, order: order), order)

  // So all that read_all claims of the lines and their senders is true here too.
  claim result.has_lines_of(read_all(settings, written, meanings).chat)

  // Each message is at the time that its line gives, and on its date if it has one.
  claim result.date_order == settings.date_order
  claim every i, message in result.messages {
    settings.has_time_of(message, meanings[result.sources[i] - 1])
  }

  claim every i, message in result.messages {
    line = meanings[result.sources[i] - 1]
    if settings.date_of(line) is some(date) {
      settings.is_on_day(message, line, day_of(date, settings.order, copied_on) * day)
    }
  }

  // A follow-up is from the sender above, and at most ten minutes later.
  claim every i, message in result.messages {
    if meanings[result.sources[i] - 1] is :follow_up(_) {
      i > 0 and follows_up(result.messages[i - 1], message)
    }
  }

  // An undated line, straight below a message, is timed by that one.
  claim every i in 1..result.messages.size { settings.follows_on(result, meanings, i) }

  plain = with_plain_line_ends(pasted)
  texts = plain.lines()
  paste = read_lines(texts, order: order)
  reader = read_all(Settings(paste, order), texts, paste.lines)
  chat = reader.dated(copied_on)
  prove every i in 1..chat.messages.size { settings.follows_on(chat, meanings, i) } by {
    whole_days_change_nothing(settings, reader.chat, chat, meanings, i)
  }

  chat
}

proof fn whole_days_change_nothing(
  settings: Settings,
  from: Chat,
  to: Chat,
  lines: [Line],
  i: Int,
) {
  require 1 <= i < from.messages.size and from.sources == to.sources
  require 1 <= from.sources[i] <= lines.size and settings.follows_on(from, lines, i)

  spec shift = to.messages[i].at - from.messages[i].at
  claim if shift.floor_mod(day) == 0 and to.messages[i - 1].at == from.messages[i - 1].at + shift {
    settings.follows_on(to, lines, i)
  }
}

pub proof fn copied_on_only_moves_recent_dates(pasted: Str, order: DateOrder?, a: Date, b: Date) {
  spec meanings = read_lines(with_plain_line_ends(pasted).lines(), order: order).lines
  claim if read_chat(pasted, order: order, copied_on: a) returns one {
    if read_chat(pasted, order: order, copied_on: b) returns other {
      one.has_lines_of(other) and every i, message in one.messages {
        if own_date(meanings[one.sources[i] - 1]) is some(date) and date.has_year() {
          message == other.messages[i]
        }
      }
    }
  }
}

// When the dialog hides the date, it makes no difference.
pub proof fn copied_on_is_shown_if_it_matters(pasted: Str, order: DateOrder?, a: Date, b: Date) {
  claim if read_chat(pasted, order: order, copied_on: a) returns one {
    if read_chat(pasted, order: order, copied_on: b) returns other {
      one.has_recent_dates
        or every i, message in one.messages { message.at == other.messages[i].at }
    }
  }
}

// This settles everything but the days, so when the chat was copied has no say in the rest.
fn read_all(settings: Settings, texts: [Str], lines: [Line]) -> Reader {
  proved require texts.size == lines.size
  proved require every i in 0..lines.size { settings.can_read(lines, i) }

  // Each line gives a message its sender or its time, or is a heading, blank or listed as left out.
  claim every i in 0..texts.size { result.chat.accounts_for(lines[i], i + 1) }

  // The messages keep the order of their lines, and no line is a message twice or listed twice.
  claim every i in 1..result.chat.sources.size {
    result.chat.sources[i - 1] < result.chat.sources[i]
  }

  claim every i in 1..result.chat.skipped.size {
    result.chat.skipped[i - 1].line_number < result.chat.skipped[i].line_number
  }

  // Nothing is made up, and a line that's left out is listed as it was written.
  claim every number in result.chat.sources { 1 <= number <= texts.size }
  claim every listed in result.chat.skipped { texts.get(listed.line_number - 1) == listed.text }

  // Each message is from the person that its line names, or follows up the one above it.
  claim every i, message in result.chat.messages {
    if lines[result.chat.sources[i] - 1] is :follow_up(_) {
      i > 0 and follows_up(result.chat.messages[i - 1], message)
    } else {
      result.chat.has_sender_of(message, lines[result.chat.sources[i] - 1])
    }
  }

  // Each message is at the time that its line gives.
  claim identical(result.settings, settings)
  claim every i, message in result.chat.messages {
    settings.has_time_of(message, lines[result.chat.sources[i] - 1])
  }

  // It's counted from its line's date, or else from that of the message that it's timed by.
  claim every i, _ in result.chat.messages { settings.is_dated_aright(result, lines, i) }

  // A line with a real date, a time and a member's name is never left out.
  claim every i, line in lines {
    if settings.is_dated_by_member(line) { result.chat.sources.has(i + 1) }
  }

  // Where messages need their own date, a line without one is never a message.
  claim every i, line in lines {
    if settings.members.need_own_date and (line.is_undated() or line is :follow_up(_)) {
      not result.chat.sources.has(i + 1)
    }
  }

  // Anywhere else, a member's is never left out of a chat without dates, or from below a message.
  claim every i, line in lines {
    if settings.allows_undated(line) and (not result.chat.has_dates or result.chat.sources.has(i)) {
      result.chat.sources.has(i + 1)
    }
  }

  // Such a line, straight below a message, is timed by that one.
  claim every i in 1..result.chat.messages.size { settings.follows_on(result.chat, lines, i) }

  var reader = Reader(settings)
  for index, line in lines {
    invariant reader.chat.accounts_up_to(lines, index)
    invariant every number in reader.chat.sources { 1 <= number <= index }
    invariant every listed in reader.chat.skipped {
      listed.line_number <= if is_below_name(lines, index) { index - 1 } else { index }
    }

    invariant identical(reader.settings, settings)
    invariant if reader.chat.sources.has(index) { reader.chat.sources.last() == index }
    invariant if reader.chat.sources.last() == index {
      reader.chat.messages.last() is some(last) and reader.above == :message(last.at)
    }

    invariant every i in 0..index {
      if settings.is_dated_by_member(lines[i]) { reader.chat.sources.has(i + 1) }
    }

    invariant every i in 0..index {
      if settings.allows_undated(lines[i])
          and (not settings.has_dates or reader.chat.sources.has(i)) {
        reader.chat.sources.has(i + 1)
      }
    }

    invariant every i, message in reader.chat.messages {
      settings.has_time_of(message, lines[reader.chat.sources[i] - 1])
    }

    invariant every i in 1..reader.chat.messages.size { settings.follows_on(reader.chat, lines, i) }
    invariant every i, _ in reader.chat.messages { settings.is_dated_aright(reader, lines, i) }

    prove settings.can_read(lines, index) and (index == 0 or settings.can_read(lines, index - 1))
    spec before = reader.chat
    reader.read(line, index + 1) catch problem {
      reader.leave_out(texts, index, problem, is_below_name(lines, index))
    }

    proof one_more_is_accounted_for(before, reader.chat, lines, index)
  }

  reader
}

fn Reader.dated(self, copied_on: Date) -> Chat {
  claim result.has_lines_of(@chat)
  claim every i, message in result.messages {
    message.at == @day_for(@dates[i], @latest_undated(), copied_on) * day + @chat.messages[i].at
  }

  claim result.has_recent_dates == @dates.any(date => @is_recent(date))

  // The messages above an opening heading all come before it, and the latest is on the day before.
  claim if @settings.opening is some(heading) and @dates.has(none) {
    midnight = day_of(heading, @settings.order, copied_on) * day
    (every i, message in result.messages { @dates[i] is not none or message.at < midnight })
      and (any i, message in result.messages { @dates[i] is none and message.at >= midnight - day })
  }

  latest = @latest_undated()
  messages = List.filled_by(@chat.messages.size, i => Message {
    ..@chat.messages[i],
    at: @day_for(@dates[i], latest, copied_on) * day + @chat.messages[i].at,
  })

  Chat { ..@chat, messages, has_recent_dates: @dates.any(date => @is_recent(date)) }
}

// The day that a message's time is counted from. If there's no date above it, that's the one that
// puts the latest such message on the day before the opening heading.
fn Reader.day_for(self, date: WrittenDate?, latest: Int?, copied_on: Date) -> Int {
  order = @settings.order
  match (date, @settings.opening, latest) {
    (some(written), _, _) => day_of(written, order, copied_on)
    (none, some(heading), some(at)) => day_of(heading, order, copied_on) - 1 - at.floor_div(day)
    else => 0
  }
}

fn Reader.is_recent(self, date: WrittenDate?) -> Bool {
  (date else @settings.opening) is some(written) and not written.has_year()
}

// The time of the latest message that has no date on it or above it.
fn Reader.latest_undated(self) -> Int? {
  claim every i, message in @chat.messages {
    @dates[i] is not none or result is some(at) and message.at <= at
  }

  claim result is none
    or any i, message in @chat.messages { @dates[i] is none and result == message.at }

  var latest: Int? = none
  for i, message in @chat.messages {
    if @dates[i] is none { latest = max(latest else message.at, message.at) }
  }

  latest
}

// A spreadsheet or an editor on a Mac may end its lines in ways that `lines` doesn't know.
fn with_plain_line_ends(pasted: Str) -> Text {
  pasted
    .replace("\r\n", "\n")
    .replace("\r", "\n")
    .replace("\u{2028}", "\n")
    .replace("\u{2029}", "\n")
}

// What's settled for the whole paste, before any message is read.
type Settings {
  members: Members,
  has_dates: Bool,
  // This is none unless the paste has a date such as 4/1/27 or 4/1.
  date_order: DateOrder?,
  // The order in which dates are read.
  order: DateOrder,
  // The paste's first date, if that's a heading and is real.
  opening: WrittenDate?,
  // Whether a sender with only a time is dated Today.
  implies_today: Bool,
  // The zone that every time is moved to.
  home_offset: Int,
  is_twelve_hour: Bool = false,
}
  claim @order == (@date_order else :day_first)
  claim if @implies_today { @has_dates }

fn Settings.new(paste: Paste, chosen_order: DateOrder?) -> Settings {
  claim result.members.need_own_date == needs_own_date(paste)
  claim every line in paste.lines {
    if result.is_dated_by_member(line) { result.has_dates }
  }

  // A message's text has no say in how dates and times are read.
  members = Members(paste)
  counted = paste.lines.filter(line => not members.lacks_date(line))
  has_dates = dating.has_dates(paste.lines, members)
  guess = if has_dates { dating.guessed_order(counted, members) } else { none }
  date_order = guess.map(likely => chosen_order else likely)

  // With no order to choose, every date that's used reads the same both ways, so either will do.
  order = date_order else :day_first
  opening = if has_dates { dating.opening_heading(paste.lines, members, order) } else { none }
  implies_today = dating.implies_today(paste, members)
  home_offset = stamps_in(counted).filter_map(stamp => stamp.time.offset).first() else 0
  trial = Settings { members, has_dates, date_order, order, opening, implies_today, home_offset }
  Settings { ..trial, is_twelve_hour: has_twelve_hour_clock(trial, paste.lines) }
}

// Only the messages' times count, and it takes a trial reading to tell which lines those are.
fn has_twelve_hour_clock(trial: Settings, lines: [Line]) -> Bool {
  var reader = Reader(trial)
  for index, line in lines {
    reader.read(line, index + 1) catch _ { continue }
    if line is :stamped(stamp) and not stamp.time.is_ambiguous() { return false }
    if line is :follow_up(follow_up) and not follow_up.written.is_ambiguous() { return false }
  }

  true
}

// What changes from one line to the next.
type Reader {
  settings: Settings,
  // Here, a message's time is counted from the start of its date, which is the last one written.
  chat: Chat,
  dates: List<WrittenDate?> = [],
  last_date: WrittenDate? = none,
  // Each person's number, by their name's key.
  senders: Map<Text, Size> = Map(),
  // This is none if the day isn't known.
  above: Above?,
  // The number of the line that the last message came from.
  last_source: Int? = none,
  // In a chat without dates, the last heading and the number of its day.
  last_heading: (Heading, Int)? = none,
}
  claim every name_key, person in @senders {
    person < @chat.people.size and unicode.name_key(@chat.people[person]) == name_key
  }
  claim every name in @chat.people { @senders.has(unicode.name_key(name)) }
  claim @chat.has_dates or @above is not none
  claim @dates.size == @chat.messages.size and @last_source == @chat.sources.last()
  claim if @above is some(:message(at)) {
    @chat.messages.last() is some(last) and last.at == at and @dates.last() == some(@last_date)
  }
  claim @chat.has_dates == @settings.has_dates and @chat.date_order == @settings.date_order

fn Reader.new(take settings: Settings) -> Reader {
  chat = Chat { has_dates: settings.has_dates, date_order: settings.date_order }
  is_day_known = not settings.has_dates or settings.opening is not none
  Reader { settings, chat, above: if is_day_known { :midnight(0) } else { none } }
}

fn Reader.read(edit self, line: Line, number: Int) {
  claim identical(@settings, old @settings)
  claim if @chat.has_dates and @settings.is_dated_by_member(line) { succeeds }
  claim if @settings.members.need_own_date and (line.is_undated() or line is :follow_up(_)) {
    fails
  }

  claim if old @above is not none and @settings.allows_undated(line) { succeeds }
  claim if succeeds
      and line.is_undated()
      and not @settings.implies_today
      and old @above is some(:message(last)) {
    @above is some(:message(at))
      and @settings.is_time_below(last, line, at)
      and -10 * minute <= at - last < day
  }

  claim @chat.skipped == old @chat.skipped
  claim every person, name in old @chat.people { @chat.people.get(person) == name }
  claim if succeeds and line is :stamped(_) | :follow_up(_) {
    @chat.sources == old @chat.sources + [number]
      and @chat.messages.last() is some(added)
      and @chat.messages == old @chat.messages + [added]
      and @above == :message(added.at)
      and @dates == old @dates + [@last_date]
      and @last_date == (@settings.date_of(line) else old @last_date)
      and (@settings.date_of(line) is none or @settings.is_on_day(added, line, 0))
      and if line is :follow_up(follow_up) {
        old @chat.sources.last() == follow_up.above + 1
          and old @above is some(:message(_))
          and old @chat.messages.last() is some(last)
          and added == Message { ..last, at: last.at + follow_up.pause }
      } else {
        @chat.has_sender_of(added, line) and @settings.has_time_of(added, line)
      }
  } else {
    identical(@chat, old @chat) and @dates == old @dates
  }

  match line {
    :blank | :name => return
    :unread(_) | :other => fail Problem.no_stamp
    :lone_time(_) => fail Problem.no_sender
    :quoted => fail Problem.out_of_place
    :heading(heading) if not @chat.has_dates => @count_days_to(heading)
    :heading(heading) => @turn_to(heading.date)
    :stamped(stamp) => @add_message(stamp, number)
    :follow_up(follow_up) => @add_follow_up(follow_up, number)
  }
}

// A name that's above the line is left out with it.
fn Reader.leave_out(edit self, texts: [Str], index: Int, problem: Problem, has_name_above: Bool) {
  claim every number: Int {
    @chat.lists(number)
      == (old @chat.lists(number) or number == index + 1 or number == index and has_name_above)
  }

  if has_name_above {
    @chat.skipped.push(Skipped { line_number: index, text: texts[index - 1], problem: :no_stamp })
  }

  @chat.skipped.push(Skipped { line_number: index + 1, text: texts[index], problem })
}

// A heading such as "Monday" has no date, but it does say that a day has begun.
fn Reader.count_days_to(edit self, heading: Heading) {
  next_day = @chat.messages.last().map(latest => latest.at / day + 1) else 0
  number = @day_number_of(heading) else next_day
  @last_heading = (heading, number)
  @above = :midnight(number * day)
}

fn Reader.day_number_of(self, heading: Heading) -> Int? {
  (last, number) = try @last_heading
  number + try last.days_until(heading)
}

fn Reader.turn_to(edit self, written: WrittenDate) {
  if not @chat.has_dates { fail Problem.bad_date }
  @above = none
  if not written.exists(@settings.order) { fail Problem.bad_date }
  @above = :midnight(0)
  @last_date = written
}

fn Reader.add_message(edit self, stamp: Stamp, number: Int) {
  name_key = unicode.name_key(stamp.name)
  is_text = @settings.members.need_own_date and stamp.date is none
  if is_text or not @settings.members.name_keys.has(name_key) { fail Problem.out_of_place }
  if stamp.date is some(date) {
    @turn_to(date)
  } else if @settings.implies_today and (@last_date != today or @above is none) {
    @turn_to(today)
  }

  above = @above else fail Problem.no_date
  home = @settings.home_offset
  clock = stamp.time.since_midnight + home - (stamp.time.offset else home)
  at = if stamp.date is not none {
    clock
  } else if @settings.implies_today {
    time_today(above, clock, @settings.is_twelve_hour)
  } else {
    time_below(above, clock, @settings.is_twelve_hour)
  }

  sender = copy @senders.get_or_insert(name_key, @chat.people.size)
  if sender == @chat.people.size { @chat.people.push(stamp.name) }
  @push(Message { at, sender }, number)
}

fn Reader.add_follow_up(edit self, follow_up: FollowUp, number: Int) {
  if @settings.members.need_own_date { fail Problem.out_of_place }

  // The line that it follows may have been left out.
  is_following = @last_source == follow_up.above + 1 and @above is some(:message(_))
  if not is_following { fail Problem.no_sender }
  last = @chat.messages[@chat.messages.size - 1]
  @push(Message { at: last.at + follow_up.pause, sender: last.sender }, number)
}

fn Reader.push(edit self, message: Message, number: Int) {
  proved require message.sender < @chat.people.size

  @above = :message(message.at)
  @last_source = number
  @dates.push(@last_date)
  @chat.messages.push(message)
  @chat.sources = proof_only(@chat.sources + [number])
}
