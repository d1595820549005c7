// Puts the messages on their days. This is the only step that knows when the chat was copied.
part of chat

fn Reader.dated(self, copied_on: Date) -> Chat {
  claim result.has_lines_of(@chat)
  claim every i, message in result.messages {
    message.at == @day_for(@dates[i], @latest_undated(), copied_on) * day + @chat.messages[i].at
  }

  claim result.has_recent_dates == @dates.any(date => @is_recent(date))

  // The messages above an opening heading all come before it, and the latest is on the day before.
  claim if @settings.opening is some(heading) and @dates.has(none) {
    midnight = day_of(heading, @settings.order, copied_on) * day
    (every i, message in result.messages { @dates[i] is not none or message.at < midnight })
      and (any i, message in result.messages { @dates[i] is none and message.at >= midnight - day })
  }

  latest = @latest_undated()
  messages = List.filled_by(@chat.messages.size, i => Message {
    ..@chat.messages[i],
    at: @day_for(@dates[i], latest, copied_on) * day + @chat.messages[i].at,
  })

  Chat { ..@chat, messages, has_recent_dates: @dates.any(date => @is_recent(date)) }
}

// The day that a message's time is counted from. If there's no date above it, that's the one that
// puts the latest such message on the day before the opening heading.
fn Reader.day_for(self, date: WrittenDate?, latest: Int?, copied_on: Date) -> Int {
  order = @settings.order
  match (date, @settings.opening, latest) {
    (some(written), _, _) => day_of(written, order, copied_on)
    (none, some(heading), some(at)) => day_of(heading, order, copied_on) - 1 - at.floor_div(day)
    else => 0
  }
}

fn Reader.is_recent(self, date: WrittenDate?) -> Bool {
  (date else @settings.opening) is some(written) and not written.has_year()
}

// The time of the latest message that has no date on it or above it.
fn Reader.latest_undated(self) -> Int? {
  claim every i, message in @chat.messages {
    @dates[i] is not none or result is some(at) and message.at <= at
  }

  claim result is none
    or any i, message in @chat.messages { @dates[i] is none and result == message.at }

  var latest: Int? = none
  for i, message in @chat.messages {
    if @dates[i] is none { latest = max(latest else message.at, message.at) }
  }

  latest
}

// Moving two messages by the same whole days keeps the one timed by the other.
proof fn whole_days_change_nothing(
  settings: Settings,
  from: Chat,
  to: Chat,
  lines: [Line],
  i: Int,
) {
  require 1 <= i < from.messages.size and from.sources == to.sources
  require 1 <= from.sources[i] <= lines.size and settings.follows_on(from, lines, i)

  spec shift = to.messages[i].at - from.messages[i].at
  claim if shift.floor_mod(day) == 0 and to.messages[i - 1].at == from.messages[i - 1].at + shift {
    settings.follows_on(to, lines, i)
  }
}

pub proof fn copied_on_only_moves_recent_dates(pasted: Str, order: DateOrder?, a: Date, b: Date) {
  spec meanings = read_lines(with_plain_line_ends(pasted).lines(), order: order).lines
  claim if read_chat(pasted, order: order, copied_on: a) returns one {
    if read_chat(pasted, order: order, copied_on: b) returns other {
      one.has_lines_of(other) and every i, message in one.messages {
        if own_date(meanings[one.sources[i] - 1]) is some(date) and date.has_year() {
          message == other.messages[i]
        }
      }
    }
  }
}

// When the dialog hides the date, it makes no difference.
pub proof fn copied_on_is_shown_if_it_matters(pasted: Str, order: DateOrder?, a: Date, b: Date) {
  claim if read_chat(pasted, order: order, copied_on: a) returns one {
    if read_chat(pasted, order: order, copied_on: b) returns other {
      one.has_recent_dates
        or every i, message in one.messages { message.at == other.messages[i].at }
    }
  }
}
