// The words in which claims say who sent a message, and when. Some look like copies of the code.
// They're kept apart from it, so that one slip can't change both.
part of chat

spec fn Chat.has_sender_of(self, message: Message, line: Line) -> Bool {
  line is :stamped(stamp) and is_same_name(@people[message.sender], stamp.name)
}

spec fn follows_up(above: Message, message: Message) -> Bool {
  message.sender == above.sender and 0 <= message.at - above.at <= 10 * minute
}

// The message is at the line's time of day in the home zone. Only a line with no date can be twelve
// hours from that, and only on a twelve-hour clock.
spec fn Settings.has_time_of(self, message: Message, line: Line) -> Bool {
  clock = line.time() else return false
  turn = if @is_twelve_hour and own_date(line) is none { 12 * hour } else { day }
  (message.at - @clock_of(clock)).floor_mod(turn) == 0
}

// The date that the line has, or is given for want of one.
spec fn Settings.date_of(self, line: Line) -> WrittenDate? {
  if @implies_today and line.is_undated() { today } else { own_date(line) }
}

// The message is on the day that begins at `midnight`, zones aside.
spec fn Settings.is_on_day(self, message: Message, line: Line, midnight: Int) -> Bool {
  :stamped(stamp) = line else return false
  written = midnight + @clock_of(stamp.time)
  message.at == written or stamp.date is none and message.at == written + 12 * hour < midnight + day
}

// These have the same messages, from the same people and lines, though perhaps on other days.
spec fn Chat.has_lines_of(self, other: Chat) -> Bool {
  @people == other.people
    and @sources == other.sources
    and @skipped == other.skipped
    and @has_dates == other.has_dates
    and @date_order == other.date_order
    and every i, message in @messages { message.sender == other.messages[i].sender }
}

spec fn own_date(line: Line) -> WrittenDate? {
  if line is :stamped(stamp) { stamp.date } else { none }
}

spec fn Settings.clock_of(self, clock: ClockTime) -> Int {
  clock.since_midnight + @home_offset - (clock.offset else @home_offset)
}

// When a line with no date was sent, given the time of the message above it.
spec fn Settings.is_time_below(self, above: Int, line: Line, at: Int) -> Bool {
  opaque

  :stamped(stamp) = line else return false
  clock = @clock_of(stamp.time).floor_mod(day)
  pause_if_later = (clock + 12 * hour - above + 10 * minute).floor_mod(day) - 10 * minute
  if @is_twelve_hour and pause_if_later <= 3 * hour { return at == above + pause_if_later }
  is_next_day = clock < above.floor_mod(day) - 10 * minute
  at == (above.floor_div(day) + if is_next_day { 1 } else { 0 }) * day + clock
}

// If the message is from an undated line that's straight below another message's, it keeps the rule
// above. It's never put more than ten minutes before that one, or a day or more after it. A line
// that's dated Today isn't covered.
spec fn Settings.follows_on(self, chat: Chat, lines: [Line], i: Int) -> Bool {
  (above, at, line) = (chat.messages[i - 1].at, chat.messages[i].at, lines[chat.sources[i] - 1])
  if chat.sources[i] == chat.sources[i - 1] + 1 and line.is_undated() and not @implies_today {
    @is_time_below(above, line, at) and -10 * minute <= at - above < day
  } else {
    true
  }
}

spec fn Settings.is_dated_aright(self, done: Reader, lines: [Line], i: Int) -> Bool {
  line = lines[done.chat.sources[i] - 1]
  if @date_of(line) is some(date) {
    return done.dates[i] == date and @is_on_day(done.chat.messages[i], line, 0)
  }

  is_below = i > 0 and done.chat.sources[i] == done.chat.sources[i - 1] + 1
  if is_below or line is :follow_up(_) {
    i > 0 and done.dates[i] == done.dates[i - 1]
  } else {
    true
  }
}

spec fn Settings.allows_undated(self, line: Line) -> Bool {
  not @members.need_own_date
    and line is :stamped(stamp)
    and stamp.date is none
    and @members.name_keys.has(unicode.name_key(stamp.name))
}

spec fn Settings.is_dated_by_member(self, line: Line) -> Bool {
  line is :stamped(stamp)
    and @members.name_keys.has(unicode.name_key(stamp.name))
    and stamp.date is some(written)
    and written is not :weekday(_)
    and written.exists(@order)
}
