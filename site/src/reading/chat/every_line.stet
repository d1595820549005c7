// Gives each line to the reader, and proves that every one is accounted for.
part of chat

// This settles everything but the days, so when the chat was copied has no say in the rest.
fn read_all(settings: Settings, texts: [Str], lines: [Line]) -> Reader {
  proved require texts.size == lines.size
  proved require every i in 0..lines.size { settings.can_read(lines, i) }

  // Each line gives a message its sender or its time, or is a heading, blank or listed as left out.
  claim every i in 0..texts.size { result.chat.accounts_for(lines[i], i + 1) }

  // The messages keep the order of their lines, and no line is a message twice or listed twice.
  claim every i in 1..result.chat.sources.size {
    result.chat.sources[i - 1] < result.chat.sources[i]
  }

  claim every i in 1..result.chat.skipped.size {
    result.chat.skipped[i - 1].line_number < result.chat.skipped[i].line_number
  }

  // Nothing is made up, and a line that's left out is listed as it was written.
  claim every number in result.chat.sources { 1 <= number <= texts.size }
  claim every listed in result.chat.skipped { texts.get(listed.line_number - 1) == listed.text }

  // Each message is from the person that its line names, or follows up the one above it.
  claim every i, message in result.chat.messages {
    if lines[result.chat.sources[i] - 1] is :follow_up(_) {
      i > 0 and follows_up(result.chat.messages[i - 1], message)
    } else {
      result.chat.has_sender_of(message, lines[result.chat.sources[i] - 1])
    }
  }

  // Each message is at the time that its line gives.
  claim identical(result.settings, settings)
  claim every i, message in result.chat.messages {
    settings.has_time_of(message, lines[result.chat.sources[i] - 1])
  }

  // It's counted from its line's date, or else from that of the message that it's timed by.
  claim every i, _ in result.chat.messages { settings.is_dated_aright(result, lines, i) }

  // A line with a real date, a time and a member's name is never left out.
  claim every i, line in lines {
    if settings.is_dated_by_member(line) { result.chat.sources.has(i + 1) }
  }

  // Where messages need their own date, a line without one is never a message.
  claim every i, line in lines {
    if settings.members.need_own_date and (line.is_undated() or line is :follow_up(_)) {
      not result.chat.sources.has(i + 1)
    }
  }

  // Anywhere else, a member's is never left out of a chat without dates, or from below a message.
  claim every i, line in lines {
    if settings.allows_undated(line) and (not result.chat.has_dates or result.chat.sources.has(i)) {
      result.chat.sources.has(i + 1)
    }
  }

  // Such a line, straight below a message, is timed by that one.
  claim every i in 1..result.chat.messages.size { settings.follows_on(result.chat, lines, i) }

  var reader = Reader(settings)
  for index, line in lines {
    invariant reader.chat.accounts_up_to(lines, index)
    invariant every number in reader.chat.sources { 1 <= number <= index }
    invariant every listed in reader.chat.skipped {
      listed.line_number <= if is_below_name(lines, index) { index - 1 } else { index }
    }

    invariant identical(reader.settings, settings)
    invariant if reader.chat.sources.has(index) { reader.chat.sources.last() == index }
    invariant if reader.chat.sources.last() == index {
      reader.chat.messages.last() is some(last) and reader.above == :message(last.at)
    }

    invariant every i in 0..index {
      if settings.is_dated_by_member(lines[i]) { reader.chat.sources.has(i + 1) }
    }

    invariant every i in 0..index {
      if settings.allows_undated(lines[i])
          and (not settings.has_dates or reader.chat.sources.has(i)) {
        reader.chat.sources.has(i + 1)
      }
    }

    invariant every i, message in reader.chat.messages {
      settings.has_time_of(message, lines[reader.chat.sources[i] - 1])
    }

    invariant every i in 1..reader.chat.messages.size { settings.follows_on(reader.chat, lines, i) }
    invariant every i, _ in reader.chat.messages { settings.is_dated_aright(reader, lines, i) }

    prove settings.can_read(lines, index) and (index == 0 or settings.can_read(lines, index - 1))
    spec before = reader.chat
    reader.read(line, index + 1) catch problem {
      reader.leave_out(texts, index, problem, is_below_name(lines, index))
    }

    proof one_more_is_accounted_for(before, reader.chat, lines, index)
  }

  reader
}

fn is_below_name(lines: [Line], index: Int) -> Bool { lines.get(index - 1) is some(:name) }

// What the reading of a line takes for granted.
spec fn Settings.can_read(self, lines: [Line], i: Int) -> Bool {
  match lines[i] {
    :name => lines.get(i + 1) is some(:stamped(_))
    :follow_up(follow_up) => is_timed_by(follow_up, lines)
    else => @has_dates or not @is_dated_by_member(lines[i])
  }
}

spec fn Chat.lists(self, number: Int) -> Bool {
  @skipped.any(listed => listed.line_number == number)
}

spec fn Chat.accounts_for(self, line: Line, number: Int) -> Bool {
  is_message = @sources.has(number)
  is_listed = @lists(number)
  match line {
    :blank => not is_message and not is_listed
    :heading(_) => not is_message
    :name => not is_message and @sources.has(number + 1) != is_listed
    :stamped(_) | :follow_up(_) => is_message != is_listed
    :lone_time(_) | :quoted | :unread(_) | :other => is_listed and not is_message
  }
}

// A name's line is only settled with the one below it.
spec fn Chat.accounts_up_to(self, lines: [Line], end: Int) -> Bool {
  opaque

  settled = if is_below_name(lines, end) { end - 1 } else { end }
  end <= lines.size
    and (every i in 0..settled { @accounts_for(lines[i], i + 1) })
    and every number: Int {
      number <= settled or not @sources.has(number) and not @lists(number)
    }
}

proof fn one_more_is_accounted_for(before: Chat, after: Chat, lines: [Line], index: Int) {
  require 0 <= index < lines.size and before.accounts_up_to(lines, index)
  require if is_below_name(lines, index) { lines[index] is :stamped(_) }
  require after.sources == before.sources or after.sources == before.sources + [index + 1]
  require every number: Int {
    is_this = number == index + 1 or number == index and is_below_name(lines, index)
    after.lists(number) == (before.lists(number) or is_this and after.lists(index + 1))
  }

  require lines[index] is not :name
    or not after.sources.has(index + 1) and not after.lists(index + 1)
  require lines[index] is :name or after.accounts_for(lines[index], index + 1)

  claim after.accounts_up_to(lines, index + 1)
}
