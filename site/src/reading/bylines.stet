// Some apps give each message a byline, such as "Ann  9:02 AM", and put its text on the lines
// below. This tells bylines and headings from text that looks like them.
import ./commonest { commonest }
import ./lines { Line, Stamp, stamps_in }
import ./looks { Look }

// A paste's lines, with the looks of its bylines. Those are none unless it has its text below its
// senders.
pub data Paste { lines: List<Line>, byline_looks: List<Look>? }

// An app writes every byline alike, so theirs is the commonest look, or those that tie for it.
pub fn Paste.new(take lines: List<Line>) -> Paste {
  looks = commonest(stamps_in(lines).map(stamp => stamp.look))
  byline_looks = if has_text_below(lines, looks) { some(looks) } else { none }
  Paste { lines, byline_looks }
}

// "Cy 9:04" has the look of a remark, even below "Ann 1/4 9:02". Where a paste opens with a line
// like Ann's, this gives her look to those like Cy's that come after every date and have text on
// each side.
pub fn with_todays_looks(take lines: List<Line>) -> List<Line> {
  claim result.size == old lines.size
  claim every i, line in old lines { is_same_but_for_look(result[i], line) }

  opening = lines.first_where(line => line is :heading(_) | :stamped(_))
  some(:stamped(first)) = opening else return lines
  if first.look.gap != :space_and_date { return lines }
  dated = copy first.look
  undated = Look { ..dated, gap: :space }
  var filled = List<Int>()
  for i, line in lines {
    if line is :stamped(stamp) and stamp.look == dated { filled.clear() }
    if line is not :blank { filled.push(i) }
  }

  for place in 2..filled.size - 1 {
    is_amid_text =
      lines[filled[place - 1]] is not :stamped(_) and lines[filled[place + 1]] is not :stamped(_)
    if is_amid_text and edit lines[filled[place]] is :stamped(stamp) and stamp.look == undated {
      stamp.look = dated
    }
  }

  lines
}

spec fn is_same_but_for_look(a: Line, b: Line) -> Bool {
  if (a, b) is (:stamped(one), :stamped(other)) {
    one == Stamp { ..other, look: one.look }
  } else {
    a == b
  }
}

fn is_byline(line: Line, looks: [Look]) -> Bool {
  line is :stamped(stamp) and not stamp.has_place_for_text and looks.has(stamp.look)
}

// The index of the line below each byline, passing over blank ones and the next one's name.
fn below_bylines(lines: [Line], looks: [Look]) -> List<Int> {
  var found = List<Int>(), is_below = false
  for i, line in lines {
    if line is :blank { continue }
    if line is :name and lines.get(i + 1) is some(next) and is_byline(next, looks) { continue }
    if is_below { found.push(i) }
    is_below = is_byline(line, looks)
  }

  found
}

fn has_text_below(lines: [Line], looks: [Look]) -> Bool {
  below = below_bylines(lines, looks)
  texts = below.count(i => lines[i] is not :heading(_) and not is_byline(lines[i], looks))
  bylines = lines.count(line => is_byline(line, looks))

  // If every line has a time, it's just a list that mixes its layouts.
  (texts >= 2 or has_text_below_a_time(lines))
    and texts * 2 >= bylines
    and below.any(i => lines[i] is not :heading(_) | :stamped(_))
}

// With follow-ups, one sender is enough to show where the text goes.
fn has_text_below_a_time(lines: [Line]) -> Bool {
  var is_below = false
  for line in lines {
    if line is :blank { continue }
    if is_below and line is :other { return true }
    is_below = line is :lone_time(_) | :follow_up(_)
  }

  false
}

// The indexes of the headings that are likelier to be something that was said: a message's first
// line, such as "Jan 15", or a weekday alone on any of its lines.
pub fn false_headings(lines: [Line], looks: [Look]) -> Set<Int> {
  claim every i in result { lines.get(i) is some(:heading(_)) }

  var found = Set<Int>()
  below = below_bylines(lines, looks)
  first_lines = Set.of(below)
  for i in below[0]..lines.size {
    :heading(heading) = lines[i] else continue
    is_weekday = heading.date is :weekday(_) | :incomplete and heading.weekday is not none
    if is_weekday or first_lines.has(i) { _ = found.add(i) }
  }

  found
}
