// Reads a paste, and puts the answer in a form that a test can spell out.
import time { Date }
import ../chat { Chat, read_chat }
import ../lines { Line }
import ../passes { read_lines }
import ../skipped { Problem }

// Reads lines that have a bar between each and the next. 8 January 2027 is a Friday.
pub fn read_barred(lines: Str, copied_on: Str = "2027-01-08") -> Chat {
  date = Date.parse(copied_on) else panic("that isn't a date")
  read_chat(lines.replace("|", "\n"), copied_on: date)
}

pub fn log_of(chat: Chat) -> List<Text> {
  chat.messages.map(message => {
    moment = Moment.checked_from_ms(message.at * 1000) else panic("the time is out of range")
    "{time.format(moment)[..16]} {chat.people[message.sender]}"
  })
}

// Gives each message's day of the month, time and sender.
pub fn brief_log_of(lines: Str) -> Text {
  log_of(read_barred(lines)).map(entry => copy entry[8..]).join(", ")
}

pub fn problems_in(chat: Chat) -> List<(Int, Problem)> {
  chat.skipped.map(line => (line.line_number, line.problem))
}

// What a line is taken to say when it's the whole paste.
pub fn read_line(line: Str) -> Line { read_lines([line]).lines[0] }
