// Settles what holds for the whole paste, before any message is read.
part of chat

type Settings {
  members: Members,
  has_dates: Bool,
  // This is none unless the paste has a date such as 4/1/27 or 4/1.
  date_order: DateOrder?,
  // The order in which dates are read.
  order: DateOrder,
  // The paste's first date, if that's a heading and is real.
  opening: WrittenDate?,
  // Whether a sender with only a time is dated Today.
  implies_today: Bool,
  // The zone that every time is moved to.
  home_offset: Int,
  is_twelve_hour: Bool = false,
}
  claim @order == (@date_order else :day_first)
  claim if @implies_today { @has_dates }

fn Settings.new(paste: Paste, chosen_order: DateOrder?) -> Settings {
  claim result.members.need_own_date == needs_own_date(paste)
  claim every line in paste.lines {
    if result.is_dated_by_member(line) { result.has_dates }
  }

  // A message's text has no say in how dates and times are read.
  members = Members(paste)
  counted = paste.lines.filter(line => not members.lacks_date(line))
  has_dates = dating.has_dates(paste.lines, members)
  guess = if has_dates { dating.guessed_order(counted, members) } else { none }
  date_order = guess.map(likely => chosen_order else likely)

  // With no order to choose, every date that's used reads the same both ways, so either will do.
  order = date_order else :day_first
  opening = if has_dates { dating.opening_heading(paste.lines, members, order) } else { none }
  implies_today = dating.implies_today(paste, members)
  home_offset = stamps_in(counted).filter_map(stamp => stamp.time.offset).first() else 0
  trial = Settings { members, has_dates, date_order, order, opening, implies_today, home_offset }
  Settings { ..trial, is_twelve_hour: has_twelve_hour_clock(trial, paste.lines) }
}

// Only the messages' times count, and it takes a trial reading to tell which lines those are.
fn has_twelve_hour_clock(trial: Settings, lines: [Line]) -> Bool {
  var reader = Reader(trial)
  for index, line in lines {
    reader.read(line, index + 1) catch _ { continue }
    if line is :stamped(stamp) and not stamp.time.is_ambiguous() { return false }
    if line is :follow_up(follow_up) and not follow_up.written.is_ambiguous() { return false }
  }

  true
}
