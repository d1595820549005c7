// Finds the lines that a message only quotes, such as "2026-12-20 08:58:00 ERROR: disk full". They
// have a time, a name and text, but aren't written as most messages are.
import unicode
import ./commonest { commonest }
import ./cuts { Timed }
import ./lines { Stamp }
import ./looks { Details, Style }
import ./marks { has_letter, marks_round_level }
import ./members { could_be_notice }

const log_levels: List<Text> = [
  "TRACE", "DEBUG", "INFO", "NOTICE", "WARN", "WARNING", "ERROR", "CRITICAL", "FATAL",
]

// A line that could be a message.
pub type Candidate {
  index: Int,
  name: Text,
  style: Style,
  // This is none beside Today or Yesterday, which go with any other date, and are in no log.
  details: Details?,
  has_text: Bool,
  has_place_for_text: Bool,
  has_text_below: Bool,
  // A log's lines and an app's notices may outnumber the messages.
  has_vote: Bool,
}

pub fn Candidate.new(index: Int, line: Timed, stamp: Stamp, has_text_below: Bool) -> Candidate {
  // "Ann 9:02:11,250" ends in milliseconds.
  has_text = stamp.has_text and has_letter(line.after)

  // In "ERROR disk full", the text has been taken for part of the name.
  has_level = stamp.name.split_in(marks_round_level).any(word => log_levels.has(word))
  has_place_for_text = stamp.has_place_for_text
  Candidate {
    index,
    name: stamp.name,
    style: Style(line, stamp.look),
    details: if line.date is some(:days_ago(_)) { none } else { Details(line) },
    has_text: has_text or has_level and (has_place_for_text or stamp.name.has(' ')),
    has_place_for_text,
    has_text_below,
    has_vote: not has_level and not could_be_notice(stamp),
  }
}

// Returns the indexes of the quoted lines. A list of just dates, times and names has none.
pub fn quoted_among(candidates: [Candidate]) -> Set<Int> {
  var usual = candidates.filter(line => line.has_vote)
  if usual.is_empty() { return Set() }

  // If the first message has its text on its line, one with none may be part of a long rota.
  opens_with_text = usual[0].has_text
  if opens_with_text { usual.retain(line => line.has_text) }

  // Between two messages in one style, any number of lines in another may be quoted.
  (first, last) = (copy usual[0], copy usual[usual.size - 1])
  if first.style == last.style
      and (opens_with_text or first.has_text_below or last.has_text_below) {
    usual.retain(line => line.style == first.style)
  }

  styles = commonest(usual.map(line => line.style))
  usual.retain(line => styles.has(line.style))
  details = commonest(usual.filter_map(line => line.details))
  usual.retain(line => line.has_any_of(details))
  names = Set.of(usual.map(line => unicode.name_key(line.name)))
  var quoted = Set<Int>()
  for line in candidates {
    is_usual = styles.has(line.style)
      and (line.has_any_of(details) or names.has(unicode.name_key(line.name)))
    says_more = line.has_text or opens_with_text and line.has_place_for_text
    if says_more and not is_usual { _ = quoted.add(line.index) }
  }

  quoted
}

fn Candidate.has_any_of(self, usual: [Details]) -> Bool {
  @details.map(details => usual.has(details)) else true
}
