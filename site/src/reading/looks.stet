// Describes how a line is written.
import ./cuts { Timed }
import ./dates { WrittenDate }
import ./marks { gap_after_stamp, gap_before_stamp }
import ./senders { Layout }

// How a line is written, whoever sent it and whenever. The gap is between the name and the time.
pub data Look { is_name_first: Bool, gap: Gap, has_half_of_day: Bool }

pub type Gap = space | space_and_date | spaces | line_break | marks(Text)

pub fn Look.new(line: Timed, layout: Layout, has_weekday: Bool = false) -> Look {
  has_half_of_day = line.time.has_half_of_day
  if layout == :name_above_time {
    return Look { is_name_first: true, gap: :line_break, has_half_of_day }
  }

  is_name_first = layout == :name_then_time
  between = if is_name_first {
    // Today and Yesterday come without the weekday that other dates have.
    lead = if has_weekday and line.weekday is some(weekday) {
      weekday.lead[..]
    } else {
      line.before[..]
    }

    lead[lead.trim_end_chars(gap_before_stamp).size..]
  } else {
    line.after[..line.after.bytes.skip(0, gap_after_stamp)]
  }

  Look { is_name_first, gap: gap_of(between, line.date), has_half_of_day }
}

// Apps leave the date off today's messages, so it counts only if there's nothing else to go by.
fn gap_of(between: Str, date: WrittenDate?) -> Gap {
  marks = between.replace(" ", "")
  if not marks.is_empty() { return :marks(marks) }
  if between.size > 1 { :spaces } else if date is none { :space } else { :space_and_date }
}
