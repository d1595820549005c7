// Finds the sender in the text on either side of a line's date and time. Half a name could make two
// people one, so a line gets no sender if it's unclear where the name ends.
import ./badges { after_badges }
import ./looks { Layout }
import ./marks {
  cell_separators, has_letter, name_leaders, padding, sentence_ends, spaces, stamp_closers,
  stamp_openers, tab_or_bar, text_leaders,
}

pub data Sender {
  name: Text,
  layout: Layout,
  has_text: Bool,
  // Whether the name follows the time and is closed off, as by the colon in an export's
  // "9:02 Ann: hello". That's so even if the text is empty.
  has_place_for_text: Bool = false,
}

const most_words_in_name = 5

// Words that lead up to a time in a sentence, as in "see you at 10:30", or that stand for a date.
const lead_ins: List<Text> = [
  "after", "around", "at", "before", "by", "for", "from", "is", "till", "to", "until",
  "today", "Today", "yesterday", "Yesterday",
]

pub fn find_sender(before: Str, after: Str, bar_ends_name: Bool) -> Sender? {
  lead = before.trim_end_chars(stamp_openers)
  Sender { name, layout, has_text, has_place_for_text } = try if trim_name(lead).is_empty() {
    sender_after(after, bar_ends_name)
  } else {
    sender_before(lead, after)
  }

  words = name.words().list()
  if not (1 <= words.size <= most_words_in_name) or name.has(':') { return none }

  // In "[9:02 Uhr] Ann", the bracket shows that part of the time wasn't understood.
  if name.count("]") > name.count("[") { return none }

  // In `Ann created group "Team: fun"`, the colon is inside a quotation.
  if name.contains(` "`) and name.count(`"`) == 1 { return none }
  Sender { name: words.join(" "), layout, has_text, has_place_for_text }
}

// Reads a line that has only a name.
pub fn name_alone(line: Str) -> Text? {
  if after_badges(line) == "" { none } else { find_sender(line, "", false)?.name }
}

pub fn has_bar_after_name(after: Str) -> Bool {
  after.trim_start_chars(padding).cut(':').0.has('|')
}

// How many empty cells lie between the time's own and the next that's filled, if any is.
pub fn empty_cells_in(after: Str) -> Int? {
  cells = try after.cut('\t').1
  cells.split('\t').list().find_where(cell => cell.trim() is not "" | "\"\"")
}

// Removes up to this many of the cells that are between tabs, from the time's own onward.
pub fn without_cells(after: Str, count: Int) -> Text {
  if count == 0 { return after }
  (own, some(cells)) = after.cut('\t') else return after
  var rest = cells
  for _ in 0..count { rest = rest.cut('\t').1 else break }
  "{own}\t{rest}"
}

fn sender_after(after: Str, bar_ends_name: Bool) -> Sender? {
  // "10:30?" is something that was said.
  if after.trim_end().trim_chars(sentence_ends).is_empty() { return none }
  rest = after.trim_start_chars(stamp_closers).trim_start_chars(spaces)
  if rest.get(0) is some(',' | ';' | '|' | '\t') { return sender_in_cell(rest[1..], rest[..1]) }
  body = rest.trim_start_chars(name_leaders)
  if body.starts_with("<") { return unquoted_sender(body, none) }
  (cell, more) = if bar_ends_name { body.cut_in(tab_or_bar) } else { body.cut('\t') }
  sender = try unquoted_sender(cell, more)

  // With nothing after it, "9:02 Ann | hello" could still be a name and a message.
  if not sender.has_place_for_text and sender.name.has('|') { none } else { sender }
}

// Only the separator that began the cell ends it, so "9:02;Lee, Ann;hello" is from "Lee, Ann".
fn sender_in_cell(cells: Str, separator: Str) -> Sender? {
  body = cells.trim_start_chars(spaces)
  if body.starts_with("\"") {
    (name, after) = try cut_quoted(body)
    more = after.trim_start_chars(spaces)
    if more.is_empty() { return led_by_time(name, none) }
    if more.starts_with(separator) or more.starts_with(":") { return led_by_time(name, more) }
    if name.contains(separator) { return none }
  }

  (cell, more) = body.cut_text(separator)

  // In "9:02,Lee, Ann", the second comma is spaced like one in a name.
  is_in_doubt = separator == "," and body.size == cells.size and (more else "").starts_with(" ")
  if is_in_doubt and not cell.has(':') { return none }
  unquoted_sender(cell.trim_start_chars(name_leaders), more)
}

// Reads "Ann", "Ann: hello", "<Ann> hello" or "Ann <ann@example.com>: hello".
fn unquoted_sender(cell: Str, more_cells: Str?) -> Sender? {
  has_address = not cell.starts_with("<") and cell.cut('>').0.has('<')
  (name, text) = if has_address { cell.cut(':') } else { cell.cut_in(ascii_set(":>")) }

  // The colon may belong to a second time, as in "9:00 - 10:00 standup".
  is_mid_time = name.bytes.last() is some('0'..='9') and text?.get(0) is some('0'..='9')
  if is_mid_time { return none }
  led_by_time(
    try single_name(name),
    if is_text(more_cells) { more_cells } else { text else more_cells },
  )
}

// The text is none if the line has no place for any.
fn led_by_time(name: Str, text: Str?) -> Sender {
  has_place_for_text = text is not none
  Sender { name, layout: :time_then_name, has_text: is_text(text), has_place_for_text }
}

fn is_text(rest: Str?) -> Bool { not (rest else "").trim_start_chars(text_leaders).is_empty() }

fn sender_before(lead: Str, after: Str) -> Sender? {
  var rest = after, name = ""
  if cut_quoted(lead.trim_start()) is some((quoted, gap)) and trim_name(gap).is_empty() {
    name = quoted
    rest = rest.trim_prefix("\"")
  } else {
    name = try single_name(lead)
    if name.has('|') and lead.trim_end().ends_with("|") { return none }
  }

  is_mid_sentence = rest.trim_start_chars(spaces).get(0) is some(next)
    and not cell_separators.has(next)
    and next is not ':' | ']' | ')'
  if is_mid_sentence or ends_with_lead_in(name) { return none }
  if not has_letter(name) { return none }
  Sender { name, layout: :name_then_time, has_text: is_text(rest) }
}

pub fn ends_with_lead_in(text: Str) -> Bool { lead_ins.any(word => " {text}".ends_with(" {word}")) }

// Returns what's in the quotes that the text begins with, and what follows them. As in CSV, a quote
// inside is doubled. std's reader won't do, since a later cell may run on to the next line.
fn cut_quoted(text: Str) -> (Text, Str)? {
  var rest = try text.strip_prefix("\""), quoted = ""
  loop {
    (part, some(after)) = rest.cut('"') else return none
    quoted.add(part)
    rest = after.strip_prefix("\"") else return (quoted, after)
    quoted.push('"')
  }
}

// Returns none for text such as "17,Ann", which is several cells.
fn single_name(text: Str) -> Str? {
  name = trim_name(text)
  if name.has('\t') or name.has(';') or name.count(",") > name.count(", ") { none } else { name }
}

// Removes the padding round a name, but not a bracket or a quote of its own, as in "Ann [HR]".
fn trim_name(text: Str) -> Str {
  core = text.trim_chars(padding)
  if core.is_empty() or core.size == text.size { return core }
  var start = text.bytes.skip(0, padding)
  var end = start + core.size
  for (open, close) in [("[", "]"), ("<", ">"), ("\"", "\"")] {
    if text[..start].ends_with(open) and core.contains(close) { start -= 1 }
    if text[end..].starts_with(close) and core.contains(open) { end += 1 }
  }

  text[start..end]
}
