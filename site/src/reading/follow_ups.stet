// Some apps don't repeat the name when someone soon writes again, and give just the time.
import ./follow_up_times { follow_up_to }
import ./lines { Line, is_timed_by }
import ./looks { Look }

// Only a heading becomes text, and only a lone time a follow-up.
spec fn is_reading_of(found: [Line], i: Int, line: Line) -> Bool {
  match (line, found[i]) {
    (:heading(_), :other) => true
    (:lone_time(written), :follow_up(follow_up)) =>
      follow_up.written == written and follow_up.above < i and is_timed_by(follow_up, found)
    else => found[i] == line
  }
}

// Finds the lone times that are follow-ups, in a paste whose bylines have these looks. A heading
// straight below one is its text.
pub fn with_follow_ups(lines: [Line], looks: [Look]) -> List<Line> {
  claim result.size == lines.size
  claim every i, line in lines { is_reading_of(result, i, line) }

  var found: List<Line> = lines
  if not lines.any(line => line is :lone_time(_)) { return found }
  var above: Int? = none, is_first_line = false
  for i, line in lines {
    invariant found.size == lines.size and (above is none or above is some(last) and last < i)

    match line {
      :blank => continue
      :stamped(_) => above = i
      :heading(_) if is_first_line and above is some(last) and found[last] is :follow_up(_) => {
        found[i] = :other
      }
      :lone_time(written) if not is_first_line and above is some(last) => {
        if found[last].time() is some(time)
            and follow_up_to(time, last, written) is some(follow_up) {
          found[i] = :follow_up(follow_up)
          above = i
        }
      }
      else => if stops_follow_ups(line, looks) { above = none }
    }

    is_first_line = above == i
  }

  found
}

// What's below a sender who can't be read mustn't go to the one above.
fn stops_follow_ups(line: Line, looks: [Look]) -> Bool {
  match line {
    :heading(_) | :quoted | :unread(:sender) => true
    :unread(:doubtful(look)) => looks.has(look)
    else => false
  }
}
