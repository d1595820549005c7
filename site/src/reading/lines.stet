// Works out what one pasted line says, without looking at the others.
import ./clock { ClockTime, find_time }
import ./dates { WrittenDate, take_last_date }
import ./senders { Layout, Sender, find_sender, has_letter, padding }

pub data Stamp { date: WrittenDate?, time: ClockTime, name: Text, layout: Layout }

pub type Line = blank | heading(WrittenDate) | stamped(Stamp) | other

pub fn read_line(pasted: Str) -> Line {
  line = plain_text(pasted)
  if line.is_blank() { return :blank }
  found = find_time(line) else return read_heading(line)
  var before = found.before
  date = take_last_date(edit before)
  Sender { name, layout } = find_sender(before, found.after) else return :other
  :stamped(Stamp { date, time: found.time, name, layout })
}

// Chat apps export invisible marks, narrow spaces and long dashes.
fn plain_text(line: Str) -> Text {
  var plain = ""
  for letter in line.chars {
    match letter {
      '\u{200e}' | '\u{200f}' | '\u{202a}'..='\u{202e}' | '\u{feff}' => continue
      '\u{a0}' | '\u{202f}' | '\r' => plain.push(' ')
      '–' | '—' => plain.push('-')
      else => plain.push_char(letter)
    }
  }

  plain
}

fn read_heading(line: Str) -> Line {
  var rest = line.trim_chars(padding)
  date = take_last_date(edit rest) else return :other

  // A line such as "3.5" or "1/2" is likelier to be something that was said.
  if date == :incomplete and not has_letter(line) { return :other }
  if rest.is_blank() { :heading(date) } else { :other }
}
