// A day that ends in a colon may label part of a message, as "Yesterday:" does in a stand-up.
import ./bylines { Paste }
import ./lines { Line, as_text }
import ./members { Members }

// The indexes of the headings that are such labels.
pub fn labels_in(lines: [Line]) -> Set<Int> {
  claim every i in result { lines.get(i) is some(:heading(_)) }

  if not lines.any(has_colon) { return Set() }

  // The sure ones are made text first, since they may be what shows who the members are.
  trial = Paste(as_text(lines, labels_among(lines, line => line is :stamped(_))))
  members = Members(trial)
  labels_among(lines, line => members.could_have_sent(line))
}

// A label is below the first message, and isn't straight above another.
fn labels_among(lines: [Line], is_message: fn(Line) -> Bool) -> Set<Int> {
  claim every i in result { lines.get(i) is some(:heading(_)) }

  var found = Set<Int>(), is_above_message = false
  first = lines.find_where(is_message) else return found
  for i in reverse first..lines.size {
    if lines[i] is :blank | :name { continue }
    if has_colon(lines[i]) and not is_above_message { _ = found.add(i) }
    is_above_message = is_message(lines[i])
  }

  found
}

fn has_colon(line: Line) -> Bool { line is :heading(heading) and heading.has_colon }
