// Works out when a follow-up was sent, from the time of the message above it.
import ../rules/pauses { day, hour, minute }
import ./clock { ClockTime }

const longest_pause = 10 * minute

pub type FollowUp {
  // The index of the line that has the message above, and how long after that one this was sent.
  pub readonly above: Int,
  pub readonly pause: Int,
  pub readonly written: ClockTime,
  // That message's time plus the pause, which settles the half of the day.
  pub readonly time: ClockTime,
}
  claim 0 <= @pause <= 10 * minute
  claim could_mean(@written, @time)

// Zones aside, these are the same time of day, or twelve hours apart if the written one allows it.
spec fn could_mean(written: ClockTime, time: ClockTime) -> Bool {
  zones_apart = if (time.offset, written.offset) is (some(from), some(to)) { to - from } else { 0 }
  gap = (written.since_midnight - zones_apart - time.since_midnight).floor_mod(day)
  gap == 0 or gap == 12 * hour and written.is_ambiguous()
}

// Returns none unless the written time closely follows the last.
pub fn follow_up_to(last: ClockTime, above: Int, written: ClockTime) -> FollowUp? {
  pause = try pause_between(last, written)
  time = ClockTime { ..last, since_midnight: last.since_midnight + pause }
  FollowUp { above, pause, written, time }
}

fn pause_between(last: ClockTime, next: ClockTime) -> Int? {
  zones_apart = if (last.offset, next.offset) is (some(from), some(to)) { to - from } else { 0 }
  turn = if next.is_ambiguous() { 12 * hour } else { day }
  pause = (next.since_midnight - zones_apart - last.since_midnight).floor_mod(turn)
  if pause <= longest_pause { pause } else { none }
}
