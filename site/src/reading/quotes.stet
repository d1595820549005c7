// Finds the lines that a message only quotes, such as "2026-12-20 08:58:00 ERROR: disk full". They
// have a time, a name and text, but aren't written as most messages are.
import unicode
import ./commonest { commonest }
import ./cuts { Timed }
import ./lines { Stamp }
import ./looks { Gap }
import ./marks { has_letter, marks_round_level }
import ./members { could_be_notice }
import ./senders { marks_before_name }

const log_levels: List<Text> = [
  "TRACE", "DEBUG", "INFO", "NOTICE", "WARN", "WARNING", "ERROR", "CRITICAL", "FATAL",
]

// An app keeps to one style. The gap is between the name and the time.
data Style { is_name_first: Bool, gap: Gap, has_seconds: Bool, has_half_of_day: Bool }

// Its details may vary, as when only a day's first message has the date.
data Details { date_shape: Text, has_fraction: Bool, has_zone: Bool }

// A line that could be a message.
pub type Candidate {
  index: Int,
  name: Text,
  style: Style,
  // This is none beside Today or Yesterday, which go with any other date, and are in no log.
  details: Details?,
  has_text: Bool,
  has_place_for_text: Bool,
  has_text_below: Bool,
  // A log's lines and an app's notices may outnumber the messages.
  has_vote: Bool,
}

pub fn Candidate.new(index: Int, line: Timed, stamp: Stamp, has_text_below: Bool) -> Candidate {
  (look, time) = (stamp.look, line.time)

  // Names may be padded with spaces or tabs, to line up their times.
  gap: Gap = match (look.is_name_first, look.gap) {
    (false, _) => :marks(marks_before_name(line.after))
    (true, :marks(marks)) => :marks(marks[..1])
    (true, :line_break) => :line_break
    (true, _) => :space
  }

  style = Style {
    is_name_first: look.is_name_first,
    gap,
    has_seconds: time.has_seconds,
    has_half_of_day: time.has_half_of_day,
  }

  details = Details {
    date_shape: shape_of(line.date_text),
    has_fraction: time.has_fraction,
    has_zone: time.offset is not none,
  }

  // "Ann 9:02:11,250" ends in milliseconds.
  has_text = stamp.has_text and has_letter(line.after)

  // In "ERROR disk full", the text has been taken for part of the name.
  has_level = stamp.name.split_in(marks_round_level).any(word => log_levels.has(word))
  has_place_for_text = stamp.layout == :time_name_and_text
  Candidate {
    index,
    name: stamp.name,
    style,
    details: if line.date is some(:days_ago(_)) { none } else { details },
    has_text: has_text or has_level and (has_place_for_text or stamp.name.has(' ')),
    has_place_for_text,
    has_text_below,
    has_vote: not has_level and not could_be_notice(stamp),
  }
}

// Returns the indexes of the quoted lines. A list of just dates, times and names has none.
pub fn quoted_among(candidates: [Candidate]) -> Set<Int> {
  var usual = candidates.filter(line => line.has_vote)
  if usual.is_empty() { return Set() }

  // In an export, a line with no text may be part of a long rota.
  is_export = usual[0].has_text
  if is_export { usual.retain(line => line.has_text) }

  // Between two messages in one style, any number of lines in another may be quoted.
  (first, last) = (copy usual[0], copy usual[usual.size - 1])
  if first.style == last.style and (is_export or first.has_text_below or last.has_text_below) {
    usual.retain(line => line.style == first.style)
  }

  styles = commonest(usual.map(line => line.style))
  usual.retain(line => styles.has(line.style))
  details = commonest(usual.filter_map(line => line.details))
  usual.retain(line => line.has_any_of(details))
  names = Set.of(usual.map(line => unicode.name_key(line.name)))
  var quoted = Set<Int>()
  for line in candidates {
    is_usual = styles.has(line.style)
      and (line.has_any_of(details) or names.has(unicode.name_key(line.name)))
    says_more = line.has_text or is_export and line.has_place_for_text
    if says_more and not is_usual { _ = quoted.add(line.index) }
  }

  quoted
}

fn Candidate.has_any_of(self, usual: [Details]) -> Bool {
  @details.map(details => usual.has(details)) else true
}

// "4 Jan 2027" and "13 March 2026" both have the shape "0a0".
fn shape_of(date: Str) -> Text {
  var shape = "", last: Str = ""
  for byte in date.bytes {
    mark = match byte {
      '0'..='9' => "0"
      'a'..='z' | 'A'..='Z' => "a"
      '-' => "-"
      '/' => "/"
      '.' => "."
      else => continue
    }

    if mark != last { shape.add(mark) }
    last = mark
  }

  shape
}
