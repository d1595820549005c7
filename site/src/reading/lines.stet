// What a pasted line can be taken to say.
import ./clock { ClockTime }
import ./dates { WrittenDate }
import ./follow_up_times { FollowUp }
import ./headings { Heading }
import ./looks { Look }

pub type Line =
  | blank
  | heading(Heading)
  // The name of the stamp that's on the next line.
  | name
  | stamped(Stamp)
  | follow_up(FollowUp)
  // An unindented time with nothing beside it, which isn't a follow-up.
  | lone_time(ClockTime)
  // A line with a time, a name and text, which isn't written as the messages are.
  | quoted
  // Any other line that has a time.
  | unread(Likeness)
  // Any other line that has none, or a heading that has turned out to be a message's text.
  | other

// A line that has a time and a name. It's a message if the name turns out to be a member's.
pub data Stamp {
  date: WrittenDate?,
  time: ClockTime,
  name: Text,
  look: Look,
  // These are its Sender's.
  has_text: Bool,
  has_place_for_text: Bool,
}

// How like a sender's line an unread one is. A sender's stops follow-ups, and a sentence doesn't.
pub type Likeness =
  | sentence
  // It's taken for a sender's only if the bylines have this look.
  | doubtful(Look)
  | sender

pub spec fn is_timed_by(follow_up: FollowUp, lines: [Line]) -> Bool {
  lines.get(follow_up.above) is some(line)
    and line.time() is some(last)
    and follow_up.time.since_midnight == last.since_midnight + follow_up.pause
    and follow_up.time.offset == last.offset
}

// Makes the lines at these indexes a message's text.
pub fn as_text(lines: [Line], said: Set<Int>) -> List<Line> {
  List.filled_by(lines.size, i => if said.has(i) { Line.other } else { lines[i] })
}

pub fn stamps_in(lines: [Line]) -> List<Stamp> {
  lines.filter_map(line => if line is :stamped(stamp) { some(stamp) } else { none })
}

pub fn Line.is_undated(self) -> Bool { self is :stamped(stamp) and stamp.date is none }

pub fn Line.time(self) -> ClockTime? {
  match self {
    :stamped(stamp) => stamp.time
    :follow_up(follow_up) => follow_up.time
    else => none
  }
}
