// The first reading of a paste, which finds the sender of each line that has a time.
import ./badges { without_badges }
import ./clock { mentions_time }
import ./cuts { Cut, Timed }
import ./habits { Habits }
import ./leftovers { has_leftovers }
import ./lines { Line, Stamp }
import ./looks { Look }
import ./lost_senders { likeness_of }
import ./quotes { Candidate, quoted_among }
import ./senders { Sender, find_sender, name_alone }

// It takes a trial reading to find the quoted lines, which then have no say in the paste's habits.
pub fn first_reading(cuts: [Cut]) -> List<Line> {
  claim result.size == cuts.size
  claim every i, cut in cuts {
    match result[i] {
      :blank => cut == :blank
      :heading(_) => cut is :heading(_)
      :name => cut is :untimed(text)
        and result.get(i + 1) is some(:stamped(stamp))
        and name_alone(text) == stamp.name
      :stamped(stamp) => cut is :timed(line) and line.time == stamp.time
      :lone_time(time) => cut is :timed(line) and line.time == time
      :follow_up(_) => false
      else => cut != :blank
    }
  }

  trial = lines_of(cuts, Set())
  quoted = quoted_among(candidates_in(cuts, trial))
  if quoted.is_empty() { trial } else { lines_of(cuts, quoted) }
}

fn lines_of(cuts: [Cut], quoted: Set<Int>) -> List<Line> {
  habits = Habits(cuts, quoted)
  List.filled_by(cuts.size, i => line_at(cuts, i, habits, quoted))
}

fn candidates_in(cuts: [Cut], trial: [Line]) -> List<Candidate> {
  var found = List<Candidate>()
  for i, cut in cuts {
    :timed(line) = cut else continue
    has_text_below = trial[i + 1..].first_where(below => below is not :blank) is some(:other)
    if trial[i] is :stamped(stamp) {
      found.push(Candidate(i, line, stamp, has_text_below))
    } else if stamp_by(Habits(cuts[i..i + 1], Set()), line) is some(stamp) {
      // A quoted line may have hidden a habit that this one needs.
      found.push(Candidate(i, line, stamp, has_text_below))
    }
  }

  found
}

fn line_at(cuts: [Cut], i: Int, habits: Habits, quoted: Set<Int>) -> Line {
  match cuts[i] {
    :blank => :blank
    :heading(heading) => :heading(heading)
    // The time in "9:02 pm-bot" can't be told from the name.
    :untimed(text) if text[0].is_digit() and mentions_time(text) => :unread(:sender)
    :untimed(_) => if stamp_below_name(cuts, i + 1) is none { :other } else { :name }
    :timed(line) => {
      if stamp_below_name(cuts, i) is some(stamp) { return :stamped(stamp) }
      if quoted.has(i) { return :quoted }
      if stamp_by(habits, line) is some(stamp) { return :stamped(stamp) }
      above = if cuts.get(i - 1) is some(:untimed(text)) { text[..] } else { "" }
      without_sender(line, above, habits)
    }
  }
}

fn without_sender(line: Timed, above: Str, habits: Habits) -> Line {
  if line.is_indented_time() { return :unread(:sender) }
  is_alone = (line.before.trim_end(), line.after.trim()) is ("", "") | ("[", "]")
  if is_alone and line.date is none { return :lone_time(line.time) }
  lead = line.weekday?.lead else line.before
  if find_sender(lead, line.after, habits.bar_ends_name) is not none { return :unread(:sender) }
  :unread(likeness_of(Timed { ..line, before: without_badges(lead) }, above))
}

fn stamp_by(habits: Habits, line: Timed) -> Stamp? {
  stamp_of(line, habits.sender_of(line), habits.has_weekday(line))
}

fn stamp_of(line: Timed, sender: Sender?, has_weekday: Bool = false) -> Stamp? {
  Sender { name, layout, has_text, has_place_for_text } = try sender
  if has_leftovers(line, name) { return none }
  look = Look(line, layout, has_weekday)
  Stamp { date: line.date, time: line.time, name, look, has_text, has_place_for_text }
}

fn stamp_below_name(cuts: [Cut], i: Int) -> Stamp? {
  :timed(line) = try cuts.get(i) else return none
  :untimed(above) = try cuts.get(i - 1) else return none
  if not line.is_indented_time() { return none }
  stamp_of(line, Sender { name: try name_alone(above), layout: :name_above_time, has_text: false })
}
