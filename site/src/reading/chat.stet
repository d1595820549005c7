// Reads a whole pasted thread into people and messages, and accounts for the lines that it skips.
import unicode
import ../rules/pauses { day }
import ../rules/storms { Message }
import ./dates { DateOrder, WrittenDate, likely_order }
import ./lines { Line, Stamp, read_lines }

pub table Problem | explanation: Str {
  no_stamp        | "doesn't have a time and a sender"
  bad_date        | "needs a real day, month and year"
  no_date         | "has no date on it or above it"
  out_of_place    | "looks like a notice or a message's text"
}

pub data Skipped { key line_number: Int, text: Text, problem: Problem }

pub data Chat {
  people: List<Text> = [],
  // These are in the order that they were pasted.
  messages: List<Message> = [],
  skipped: List<Skipped> = [],
  // Without dates, the chat begins on day 0.
  has_dates: Bool = false,
  // This is none unless the chat has a date such as 4/1/27.
  date_order: DateOrder? = none,
}

pub fn Chat.messages_by_person(self) -> List<Int> {
  var sent = List.filled(@people.size, 0)
  for message in @messages { sent[message.sender] += 1 }
  sent
}

pub fn read_chat(pasted: Str, order: DateOrder? = none) -> Chat {
  texts = pasted.lines()
  lines = read_lines(texts, order: order)
  var reader = Reader(lines, order)
  for index, line in lines {
    reader.read(line) catch problem {
      reader.chat.skipped.push(Skipped { line_number: index + 1, text: texts[index], problem })
    }
  }

  reader.chat
}

type Reader {
  chat: Chat,
  members: Set<Text>,
  senders: Map<Text, Size> = Map(),
  // The earliest that a line with no date can have been sent, or none if its day isn't known.
  earliest: Int?,
  home_offset: Int,
}

fn Reader.new(lines: [Line], order: DateOrder?) -> Reader {
  stamps = lines.filter_map(line => if line is :stamped(stamp) { some(stamp) } else { none })
  written = lines.filter_map(date_on).filter(date => date != :incomplete)
  needs_order = written.any(date => date is :year_last(..))
  Reader {
    chat: Chat {
      has_dates: not written.is_empty(),
      date_order: if needs_order { order else likely_order(written) } else { none },
    },
    members: members_of(stamps),
    earliest: if written.is_empty() { 0 } else { none },
    home_offset: stamps.filter_map(stamp => stamp.time.offset).first() else 0,
  }
}

fn date_on(line: Line) -> WrittenDate? {
  match line {
    :heading(date) => date
    :stamped(stamp) => stamp.date
    :blank | :other => none
  }
}

// An export has lines that only look like messages, such as "09:00 - Ann added Bob". So a name
// counts only if it's on at least one line that's laid out as most of them are.
fn members_of(stamps: [Stamp]) -> Set<Text> {
  is_export = stamps.count(is_exported) * 2 > stamps.size
  names_first = stamps.count(stamp => stamp.layout == :name_then_time)
  times_first = stamps.size - names_first
  usual = stamps.filter(stamp => {
    if is_export { return is_exported(stamp) }
    if stamp.layout == :name_then_time {
      names_first >= times_first
    } else {
      times_first >= names_first
    }
  })

  Set.of(usual.map(stamp => unicode.name_key(stamp.name)))
}

fn is_exported(stamp: Stamp) -> Bool {
  stamp.layout == :time_name_and_text and stamp.date is not none
}

fn Reader.read(edit self, line: Line) {
  match line {
    :blank => return
    :other => fail Problem.no_stamp
    :heading(_) if not @chat.has_dates => @turn_to_next_day()
    :heading(date) => @turn_to(date)
    :stamped(stamp) => @add_message(stamp)
  }
}

// A heading such as "Monday, January 4th" has no year, but it does say that a day has begun.
fn Reader.turn_to_next_day(edit self) {
  @earliest = @chat.messages.last().map(latest => (latest.at / day + 1) * day) else 0
}

fn Reader.turn_to(edit self, written: WrittenDate) {
  if not @chat.has_dates { fail Problem.bad_date }
  date = written.resolve(@chat.date_order else :day_first)
  @earliest = date.map(real => Int(real.day_number()) * day)
  if date is none { fail Problem.bad_date }
}

fn Reader.add_message(edit self, stamp: Stamp) {
  name_key = unicode.name_key(stamp.name)
  if not @members.has(name_key) { fail Problem.out_of_place }
  if stamp.date is some(date) { @turn_to(date) }
  earliest = @earliest else fail Problem.no_date
  clock = stamp.time.since_midnight + @home_offset - (stamp.time.offset else @home_offset)

  // A line with no date, whose time is before the last one's, must be on the next day.
  at = earliest + if stamp.date is none { (clock - earliest).floor_mod(day) } else { clock }
  @earliest = at

  sender = copy @senders.get_or_insert(name_key, @chat.people.size)
  if sender == @chat.people.size { @chat.people.push(stamp.name) }
  @chat.messages.push(Message { at, sender })
}
