// Reads one line at a time, into a chat whose messages aren't yet on their days.
part of chat

const today = WrittenDate.days_ago(0)

// Everything but its settings may change at each line.
type Reader {
  settings: Settings,
  // Here, a message's time is counted from the start of its date, which is the last one written.
  chat: Chat,
  dates: List<WrittenDate?> = [],
  last_date: WrittenDate? = none,
  // Each person's number, by their name's key.
  senders: Map<Text, Size> = Map(),
  // This is none if the day isn't known.
  above: Above?,
  // The number of the line that the last message came from.
  last_source: Int? = none,
  // In a chat without dates, the last heading and the number of its day.
  last_heading: (Heading, Int)? = none,
}
  claim every name_key, person in @senders {
    person < @chat.people.size and unicode.name_key(@chat.people[person]) == name_key
  }
  claim every name in @chat.people { @senders.has(unicode.name_key(name)) }
  claim @chat.has_dates or @above is not none
  claim @dates.size == @chat.messages.size and @last_source == @chat.sources.last()
  claim if @above is some(:message(at)) {
    @chat.messages.last() is some(last) and last.at == at and @dates.last() == some(@last_date)
  }
  claim @chat.has_dates == @settings.has_dates and @chat.date_order == @settings.date_order

fn Reader.new(take settings: Settings) -> Reader {
  claim result.chat.messages.is_empty() and result.chat.skipped.is_empty()

  chat = Chat { has_dates: settings.has_dates, date_order: settings.date_order }
  is_day_known = not settings.has_dates or settings.opening is not none
  Reader { settings, chat, above: if is_day_known { :midnight(0) } else { none } }
}

fn Reader.read(edit self, line: Line, number: Int) {
  claim identical(@settings, old @settings)
  claim if @chat.has_dates and @settings.is_dated_by_member(line) { succeeds }
  claim if @settings.members.need_own_date and (line.is_undated() or line is :follow_up(_)) {
    fails
  }

  claim if old @above is not none and @settings.allows_undated(line) { succeeds }
  claim if succeeds
      and line.is_undated()
      and not @settings.implies_today
      and old @above is some(:message(last)) {
    @above is some(:message(at))
      and @settings.is_time_below(last, line, at)
      and -10 * minute <= at - last < day
  }

  claim @chat.skipped == old @chat.skipped
  claim every person, name in old @chat.people { @chat.people.get(person) == name }
  claim if succeeds and line is :stamped(_) | :follow_up(_) {
    @chat.sources == old @chat.sources + [number]
      and @chat.messages.last() is some(added)
      and @chat.messages == old @chat.messages + [added]
      and @above == :message(added.at)
      and @dates == old @dates + [@last_date]
      and @last_date == (@settings.date_of(line) else old @last_date)
      and (@settings.date_of(line) is none or @settings.is_on_day(added, line, 0))
      and if line is :follow_up(follow_up) {
        old @chat.sources.last() == follow_up.above + 1
          and old @above is some(:message(_))
          and old @chat.messages.last() is some(last)
          and added == Message { ..last, at: last.at + follow_up.pause }
      } else {
        @chat.has_sender_of(added, line) and @settings.has_time_of(added, line)
      }
  } else {
    identical(@chat, old @chat) and @dates == old @dates
  }

  match line {
    :blank | :name => return
    :unread(_) | :other => fail Problem.no_stamp
    :lone_time(_) => fail Problem.no_sender
    :quoted => fail Problem.out_of_place
    :heading(heading) if not @chat.has_dates => @count_days_to(heading)
    :heading(heading) => @turn_to(heading.date)
    :stamped(stamp) => @add_message(stamp, number)
    :follow_up(follow_up) => @add_follow_up(follow_up, number)
  }
}

// A name that's above the line is left out with it.
fn Reader.leave_out(edit self, texts: [Str], index: Int, problem: Problem, has_name_above: Bool) {
  claim every number: Int {
    @chat.lists(number)
      == (old @chat.lists(number) or number == index + 1 or number == index and has_name_above)
  }

  if has_name_above {
    @chat.skipped.push(Skipped { line_number: index, text: texts[index - 1], problem: :no_stamp })
  }

  @chat.skipped.push(Skipped { line_number: index + 1, text: texts[index], problem })
}

// A heading such as "Monday" has no date, but it does say that a day has begun.
fn Reader.count_days_to(edit self, heading: Heading) {
  next_day = @chat.messages.last().map(latest => latest.at / day + 1) else 0
  number = @day_number_of(heading) else next_day
  @last_heading = (heading, number)
  @above = :midnight(number * day)
}

fn Reader.day_number_of(self, heading: Heading) -> Int? {
  (last, number) = try @last_heading
  number + try last.days_until(heading)
}

fn Reader.turn_to(edit self, written: WrittenDate) {
  if not @chat.has_dates { fail Problem.bad_date }
  @above = none
  if not written.exists(@settings.order) { fail Problem.bad_date }
  @above = :midnight(0)
  @last_date = written
}

fn Reader.add_message(edit self, stamp: Stamp, number: Int) {
  name_key = unicode.name_key(stamp.name)
  is_text = @settings.members.need_own_date and stamp.date is none
  if is_text or not @settings.members.name_keys.has(name_key) { fail Problem.out_of_place }
  if stamp.date is some(date) {
    @turn_to(date)
  } else if @settings.implies_today and (@last_date != today or @above is none) {
    @turn_to(today)
  }

  above = @above else fail Problem.no_date
  home = @settings.home_offset
  clock = stamp.time.since_midnight + home - (stamp.time.offset else home)
  at = if stamp.date is not none {
    clock
  } else if @settings.implies_today {
    time_today(above, clock, @settings.is_twelve_hour)
  } else {
    time_below(above, clock, @settings.is_twelve_hour)
  }

  sender = copy @senders.get_or_insert(name_key, @chat.people.size)
  if sender == @chat.people.size { @chat.people.push(stamp.name) }
  @push(Message { at, sender }, number)
}

fn Reader.add_follow_up(edit self, follow_up: FollowUp, number: Int) {
  if @settings.members.need_own_date { fail Problem.out_of_place }

  // The line that it follows may have been left out.
  is_following = @last_source == follow_up.above + 1 and @above is some(:message(_))
  if not is_following { fail Problem.no_sender }
  last = @chat.messages[@chat.messages.size - 1]
  @push(Message { at: last.at + follow_up.pause, sender: last.sender }, number)
}

fn Reader.push(edit self, message: Message, number: Int) {
  proved require message.sender < @chat.people.size

  @above = :message(message.at)
  @last_source = number
  @dates.push(@last_date)
  @chat.messages.push(message)
  @chat.sources = proof_only(@chat.sources + [number])
}
