// Works out what one pasted line says, without looking at the others.
import unicode
import ./clock { ClockTime, find_time }
import ./dates { WrittenDate, take_last_date }

pub type Layout = name_then_time | time_then_name | time_name_and_text

pub data Stamp { date: WrittenDate?, time: ClockTime, name: Text, layout: Layout }

pub type Line = blank | heading(WrittenDate) | stamped(Stamp) | other

const most_words_in_name = 5
const padding = ascii_set(" ,;|[]<>:-~\"")
const opening_brackets = ascii_set(" ([")
const name_ends = ascii_set(":|>")
const name_ends_in_csv = ascii_set(",;:")

// Words that lead up to a time in a sentence, as in "see you at 10:30".
const lead_ins: List<Text> = [
  "after", "around", "at", "before", "by", "for", "from", "is", "till", "to", "until",
]

pub fn read_line(pasted: Str) -> Line {
  line = plain_text(pasted)
  if line.is_blank() { return :blank }
  found = find_time(line) else return read_heading(line)
  var before = found.before
  date = take_last_date(edit before)
  lead = before.trim_end_chars(opening_brackets).trim_chars(padding)
  sender = if lead.is_empty() { name_after(found.after) } else { name_before(lead, found.after) }
  (name, layout) = sender else return :other
  if not could_be_name(name) { return :other }
  :stamped(Stamp { date, time: found.time, name: name.words().list().join(" "), layout })
}

// Chat apps export invisible marks, narrow spaces and long dashes.
fn plain_text(line: Str) -> Text {
  var plain = ""
  for letter in line.chars {
    match letter {
      '\u{200e}' | '\u{200f}' | '\u{202a}'..='\u{202e}' | '\u{feff}' => continue
      '\u{a0}' | '\u{202f}' | '\r' => plain.push(' ')
      '–' | '—' => plain.push('-')
      '\t' => plain.add(if plain.is_blank() { " " } else { " | " })
      else => plain.push_char(letter)
    }
  }

  plain
}

fn read_heading(line: Str) -> Line {
  var rest = line.trim_chars(padding)
  date = take_last_date(edit rest) else return :other

  // A line such as "3.5" or "1/2" is likelier to be something that was said.
  if date == :incomplete and not has_letter(line) { return :other }
  if rest.is_blank() { :heading(date) } else { :other }
}

fn name_after(after: Str) -> (Text, Layout)? {
  is_csv = after.trim_prefix("\"").get(0) is some(',' | ';')
  ends = if is_csv { name_ends_in_csv } else { name_ends }
  (name, text) = after.trim_prefix(")").trim_start_chars(padding).cut_in(ends)
  (name.trim_chars(padding), if text is none { :time_then_name } else { :time_name_and_text })
}

fn name_before(name: Str, after: Str) -> (Text, Layout)? {
  is_mid_sentence = after.trim().get(0) is some(next) and next is not ':' | ',' | '|' | ']' | ')'
  if is_mid_sentence or lead_ins.any(word => " {name}".ends_with(" {word}")) { return none }
  if not has_letter(name) { return none }
  (name, :name_then_time)
}

fn has_letter(text: Str) -> Bool { text.char_list().any(unicode.is_letter) }

fn could_be_name(name: Str) -> Bool {
  1 <= name.words().list().size <= most_words_in_name and not name.has(':')
}
