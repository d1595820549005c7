// Works out what each pasted line says, in several passes.
import ./bylines { false_headings, with_todays_looks }
import ./clock { find_time }
import ./cuts { cut_line }
import ./dates { DateOrder }
import ./follow_ups { with_follow_ups }
import ./labels { labels_in }
import ./lines { Line, as_text, is_timed_by }
import ./plain { plain_text }
import ./senders { name_alone }
import ./stamps { first_reading }

pub fn read_lines(pasted: [Str], order: DateOrder? = none) -> List<Line> {
  claim result.size == pasted.size

  // Only an empty line is blank, and one that has a time is never passed over as a heading.
  claim every i, text in pasted { (result[i] == :blank) == plain_text(text).is_blank() }
  claim every i, text in pasted {
    if result[i] is :heading(_) { find_time(plain_text(text)) is none }
  }

  claim every i, text in pasted {
    if result[i] is :stamped(stamp) { find_time(plain_text(text))?.time == stamp.time }
  }

  claim every i, text in pasted {
    if result[i] is :follow_up(follow_up) {
      find_time(plain_text(text))?.time == follow_up.written and is_timed_by(follow_up, result)
    }
  }

  // A line that's taken for a name does give the one below it its sender.
  claim every i, text in pasted {
    if result[i] is :name {
      result.get(i + 1) is some(:stamped(stamp)) and name_alone(plain_text(text)) == stamp.name
    }
  }

  cuts = pasted.map(text => cut_line(text, order))

  // Every later pass goes by which look is commonest, so the looks are settled first.
  stamped = with_todays_looks(first_reading(cuts))

  // Labels such as "Today:" come next, since their text may be what shows that there are bylines.
  unlabeled = as_text(stamped, labels_in(stamped))

  // A heading stops follow-ups, so the false ones have to go before those are looked for.
  headed = as_text(unlabeled, false_headings(unlabeled))
  with_follow_ups(headed)
}
