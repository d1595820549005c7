// Some apps don't repeat the name when someone soon writes again, and give just the time.
import ../rules/pauses { day, hour, minute }
import ./bylines { Look, byline_looks }
import ./clock { ClockTime }
import ./lines { Line }

const longest_pause = 10 * minute

pub data FollowUp {
  // The index of the line that has the message above, and how long after that one this was sent.
  above: Int,
  pause: Int,
  written: ClockTime,
  // That message's time plus the pause, which settles the half of the day.
  time: ClockTime,
}

// Finds the lone times that are follow-ups. A heading straight below one is its text.
pub fn with_follow_ups(lines: [Line]) -> List<Line> {
  var found: List<Line> = lines
  if not lines.any(line => line is :lone_time(_)) { return found }
  looks = byline_looks(lines) else return found
  var above: Int? = none, is_first_line = false
  for i, line in lines {
    match line {
      :blank => continue
      :stamped(_) => above = i
      :heading(_) if is_first_line and above is some(last) and found[last] is :follow_up(_) => {
        found[i] = :other
      }
      :lone_time(written) if not is_first_line and above is some(last) => {
        if follow_up_to(found[last], last, written) is some(follow_up) {
          found[i] = :follow_up(follow_up)
          above = i
        }
      }
      else => if stops_follow_ups(line, looks) { above = none }
    }

    is_first_line = above == i
  }

  found
}

// What's below a sender who can't be read mustn't go to the one above. After just one space, a time
// with no name is likelier to end a sentence.
fn stops_follow_ups(line: Line, looks: [Look]) -> Bool {
  match line {
    :heading(_) => true
    :unread(look, has_name) => has_name or looks.has(look) and look.gap != :space
    else => false
  }
}

fn follow_up_to(line: Line, above: Int, written: ClockTime) -> FollowUp? {
  last = try line.time()
  pause = try pause_between(last, written)
  time = ClockTime { ..last, since_midnight: last.since_midnight + pause }
  FollowUp { above, pause, written, time }
}

fn pause_between(last: ClockTime, next: ClockTime) -> Int? {
  zones_apart = if (last.offset, next.offset) is (some(from), some(to)) { to - from } else { 0 }
  turn = if next.is_ambiguous() { 12 * hour } else { day }
  pause = (next.since_midnight - zones_apart - last.since_midnight).floor_mod(turn)
  if pause <= longest_pause { pause } else { none }
}
