// Reads a whole pasted thread into people and messages, and accounts for the lines that it skips.
// `read_chat` has the steps.
import time { Date }
import unicode
import ../rules/pauses { day, hour, minute }
import ../rules/storms { Message }
import ./bylines { Paste }
import ./clock { ClockTime }
import ./dates { DateOrder, WrittenDate }
import ./dating
import ./follow_up_times { FollowUp }
import ./headings { Heading }
import ./lines { Line, Stamp, is_timed_by, stamps_in }
import ./members { Members, needs_own_date }
import ./passes { read_lines }
import ./plain { with_plain_line_ends }
import ./recent { day_of }
import ./skipped { Problem, Skipped }
import ./undated { Above, time_below, time_today }

part chat/settings, chat/reader, chat/every_line, chat/days, chat/specs

pub type Chat {
  pub readonly people: List<Text> = [],
  pub readonly messages: List<Message> = [],
  // The number of the line that each message came from.
  sources: ProofOnly<List<Int>> = proof_only([]),
  pub readonly skipped: List<Skipped> = [],
  // Without dates, the chat begins on day 0.
  pub readonly has_dates: Bool = false,
  // This is none unless the chat has a date such as 4/1/27 or 4/1.
  pub readonly date_order: DateOrder? = none,
  // Whether any message's day goes by when the chat was copied.
  pub readonly has_recent_dates: Bool = false,
}
  claim @sources.size == @messages.size
  claim every message in @messages { message.sender < @people.size }
  // Nobody is counted as two people.
  claim every j in 0..@people.size {
    every i in 0..j { not is_same_name(@people[i], @people[j]) }
  }

pub spec fn is_same_name(a: Str, b: Str) -> Bool { unicode.name_key(a) == unicode.name_key(b) }

pub fn Chat.messages_by_person(self) -> List<Int> {
  claim result.size == @people.size
  claim every person in 0..@people.size {
    result[person] == @messages.count(message => message.sender == person)
  }

  // Every message is credited to somebody, once.
  claim result.sum() == @messages.size

  var sent = List.filled(@people.size, 0)
  for message in @messages { sent[message.sender] += 1 }
  sent
}

// A caller whose text has no recent dates, such as the sample, needn't say when it was copied.
pub fn read_chat(
  pasted: Str,
  order: DateOrder? = none,
  copied_on: Date = Date.from_day_number(0),
) -> Chat {
  spec written = with_plain_line_ends(pasted).lines()
  spec meanings = read_lines(written, order: order).lines
  spec settings = Settings(read_lines(written, order: order), order)

  // So all that read_all claims of the lines and their senders is true here too.
  claim result.has_lines_of(read_all(settings, written, meanings).chat)

  // Each message is at the time that its line gives, and on its date if it has one.
  claim result.date_order == settings.date_order
  claim every i, message in result.messages {
    settings.has_time_of(message, meanings[result.sources[i] - 1])
  }

  claim every i, message in result.messages {
    line = meanings[result.sources[i] - 1]
    if settings.date_of(line) is some(date) {
      settings.is_on_day(message, line, day_of(date, settings.order, copied_on) * day)
    }
  }

  // A follow-up is from the sender above, and at most ten minutes later.
  claim every i, message in result.messages {
    if meanings[result.sources[i] - 1] is :follow_up(_) {
      i > 0 and follows_up(result.messages[i - 1], message)
    }
  }

  // An undated line, straight below a message, is timed by that one.
  claim every i in 1..result.messages.size { settings.follows_on(result, meanings, i) }

  plain = with_plain_line_ends(pasted)
  texts = plain.lines()
  paste = read_lines(texts, order: order)
  reader = read_all(Settings(paste, order), texts, paste.lines)
  chat = reader.dated(copied_on)
  prove every i in 1..chat.messages.size { settings.follows_on(chat, meanings, i) } by {
    whole_days_change_nothing(settings, reader.chat, chat, meanings, i)
  }

  chat
}
