// Describes how a line is written, whoever sent it and whenever. Each description is for another
// question, and is as strict as that needs:
// - A Layout is just where the name is. It tells members from remarks in a list, which may have
//   been typed by hand.
// - A Look adds exactly what's between the name and the time. It tells a byline from a short line
//   of text, which may differ by no more than a space.
// - A Style, with its Details, tells a message from a log line that's quoted in it. Those mostly
//   differ in their clocks and dates, so it's stricter than a Look about those, and looser about
//   the gap, in which an export may pad its names.
import ./cuts { Timed }
import ./dates { WrittenDate }
import ./marks { gap_after_stamp, gap_before_stamp, spaces, stamp_closers }

pub type Layout = name_then_time | name_above_time | time_then_name

pub data Look { layout: Layout, gap: Gap, has_half_of_day: Bool }

pub type Gap = space | space_and_date | spaces | line_break | marks(Text)

// An app keeps to one style. The marks are those of the gap that can't be a name's padding.
pub data Style { layout: Layout, marks: Text, has_seconds: Bool, has_half_of_day: Bool }

// Its details may vary, as when only a day's first message has the date.
pub data Details { date_shape: Text, has_fraction: Bool, has_zone: Bool }

pub fn Look.new(line: Timed, layout: Layout, has_weekday: Bool = false) -> Look {
  gap: Gap = match layout {
    :name_above_time => :line_break
    :time_then_name => gap_of(line.after[..line.after.bytes.skip(0, gap_after_stamp)], line.date)
    :name_then_time => {
      // Today and Yesterday come without the weekday that other dates have.
      lead = if has_weekday and line.weekday is some(weekday) {
        weekday.lead[..]
      } else {
        line.before[..]
      }

      gap_of(lead[lead.trim_end_chars(gap_before_stamp).size..], line.date)
    }
  }

  Look { layout, gap, has_half_of_day: line.time.has_half_of_day }
}

// Apps leave the date off today's messages, so it counts only if there's nothing else to go by.
fn gap_of(between: Str, date: WrittenDate?) -> Gap {
  marks = between.replace(" ", "")
  if not marks.is_empty() { return :marks(marks) }
  if between.size > 1 { :spaces } else if date is none { :space } else { :space_and_date }
}

pub fn Style.new(line: Timed, look: Look) -> Style {
  // Names may be padded with spaces or tabs, to line up their times.
  marks: Text = match (look.layout, look.gap) {
    (:time_then_name, _) => marks_before_name(line.after)
    (_, :marks(all)) => all[..1]
    else => ""
  }

  Style {
    layout: look.layout,
    marks,
    has_seconds: line.time.has_seconds,
    has_half_of_day: look.has_half_of_day,
  }
}

// The marks that close a time and lead to the name after it, such as "]" or "-".
fn marks_before_name(after: Str) -> Text {
  gap = after.trim_start_chars(stamp_closers)
  rest = gap.trim_start_chars(spaces)
  has_mark = rest.get(0) is some(',' | ';' | '|' | '\t' | ':' | '<') or rest.starts_with("- ")
  after[..after.size - gap.size] + if has_mark { rest[..1] } else { "" }
}

pub fn Details.new(line: Timed) -> Details {
  Details {
    date_shape: shape_of(line.date_text),
    has_fraction: line.time.has_fraction,
    has_zone: line.time.offset is not none,
  }
}

// "4 Jan 2027" and "13 March 2026" both have the shape "0a0".
fn shape_of(date: Str) -> Text {
  var shape = "", last: Str = ""
  for byte in date.bytes {
    mark = match byte {
      '0'..='9' => "0"
      'a'..='z' | 'A'..='Z' => "a"
      '-' => "-"
      '/' => "/"
      '.' => "."
      else => continue
    }

    if mark != last { shape.add(mark) }
    last = mark
  }

  shape
}
