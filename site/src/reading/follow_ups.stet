// Some apps don't repeat the name when someone soon writes again, and give just the time.
import ../rules/pauses { day, hour, minute }
import ./bylines { Look, byline_looks }
import ./clock { ClockTime }
import ./lines { Line }

const longest_pause = 10 * minute

pub type FollowUp {
  // The index of the line that has the message above, and how long after that one this was sent.
  pub readonly above: Int,
  pub readonly pause: Int,
  pub readonly written: ClockTime,
  // That message's time plus the pause, which settles the half of the day.
  pub readonly time: ClockTime,
}
  claim 0 <= @pause <= 10 * minute
  claim could_mean(@written, @time)

// Zones aside, these are the same time of day, or twelve hours apart if the written one allows it.
spec fn could_mean(written: ClockTime, time: ClockTime) -> Bool {
  zones_apart = if (time.offset, written.offset) is (some(from), some(to)) { to - from } else { 0 }
  gap = (written.since_midnight - zones_apart - time.since_midnight).floor_mod(day)
  gap == 0 or gap == 12 * hour and written.is_ambiguous()
}

pub spec fn FollowUp.is_timed_by(self, lines: [Line]) -> Bool {
  lines.get(@above) is some(line)
    and line.time() is some(last)
    and @time.since_midnight == last.since_midnight + @pause
    and @time.offset == last.offset
}

// Only a heading becomes text, and only a lone time a follow-up.
spec fn is_reading_of(found: [Line], i: Int, line: Line) -> Bool {
  match (line, found[i]) {
    (:heading(_), :other) => true
    (:lone_time(written), :follow_up(follow_up)) =>
      follow_up.written == written and follow_up.above < i and follow_up.is_timed_by(found)
    else => found[i] == line
  }
}

// Finds the lone times that are follow-ups. A heading straight below one is its text.
pub fn with_follow_ups(lines: [Line]) -> List<Line> {
  claim result.size == lines.size
  claim every i, line in lines { is_reading_of(result, i, line) }

  var found: List<Line> = lines
  if not lines.any(line => line is :lone_time(_)) { return found }
  looks = byline_looks(lines) else return found
  var above: Int? = none, is_first_line = false
  for i, line in lines {
    invariant found.size == lines.size and (above is none or above is some(last) and last < i)

    match line {
      :blank => continue
      :stamped(_) => above = i
      :heading(_) if is_first_line and above is some(last) and found[last] is :follow_up(_) => {
        found[i] = :other
      }
      :lone_time(written) if not is_first_line and above is some(last) => {
        if follow_up_to(found[last], last, written) is some(follow_up) {
          found[i] = :follow_up(follow_up)
          above = i
        }
      }
      else => if stops_follow_ups(line, looks) { above = none }
    }

    is_first_line = above == i
  }

  found
}

// What's below a sender who can't be read mustn't go to the one above.
fn stops_follow_ups(line: Line, looks: [Look]) -> Bool {
  match line {
    :heading(_) | :quoted => true
    :unread(look, is_sender) => is_sender or look is some(seen) and looks.has(seen)
    else => false
  }
}

fn follow_up_to(line: Line, above: Int, written: ClockTime) -> FollowUp? {
  last = try line.time()
  pause = try pause_between(last, written)
  time = ClockTime { ..last, since_midnight: last.since_midnight + pause }
  FollowUp { above, pause, written, time }
}

fn pause_between(last: ClockTime, next: ClockTime) -> Int? {
  zones_apart = if (last.offset, next.offset) is (some(from), some(to)) { to - from } else { 0 }
  turn = if next.is_ambiguous() { 12 * hour } else { day }
  pause = (next.since_midnight - zones_apart - last.since_midnight).floor_mod(turn)
  if pause <= longest_pause { pause } else { none }
}
