// Works out what each pasted line says, in several passes.
import ./bylines { Paste, false_headings, with_todays_looks }
import ./clock { find_time }
import ./cuts { cut_line }
import ./dates { DateOrder }
import ./follow_ups { with_follow_ups }
import ./labels { labels_in }
import ./lines { as_text, is_timed_by }
import ./plain { plain_text }
import ./senders { name_alone }
import ./stamps { first_reading }

pub fn read_lines(pasted: [Str], order: DateOrder? = none) -> Paste {
  claim result.lines.size == pasted.size

  // Only an empty line is blank, and one that has a time is never passed over as a heading.
  claim every i, text in pasted { (result.lines[i] == :blank) == plain_text(text).is_blank() }
  claim every i, text in pasted {
    if result.lines[i] is :heading(_) { find_time(plain_text(text)) is none }
  }

  claim every i, text in pasted {
    if result.lines[i] is :stamped(stamp) { find_time(plain_text(text))?.time == stamp.time }
  }

  claim every i, text in pasted {
    if result.lines[i] is :follow_up(follow_up) {
      find_time(plain_text(text))?.time == follow_up.written
        and is_timed_by(follow_up, result.lines)
    }
  }

  // A line that's taken for a name does give the one below it its sender.
  claim every i, text in pasted {
    if result.lines[i] is :name {
      result.lines.get(i + 1) is some(:stamped(stamp))
        and name_alone(plain_text(text)) == stamp.name
    }
  }

  cuts = pasted.map(text => cut_line(text, order))

  // Every later pass goes by which look is commonest, so the looks are settled first.
  stamped = with_todays_looks(first_reading(cuts))

  // Labels such as "Today:" come next, since as text they may be what shows the bylines.
  unlabeled = Paste(as_text(stamped, labels_in(stamped)))

  // The last two passes are only for a paste that has bylines. They change no look and can only
  // find more text, so the bylines stay as they are.
  looks = unlabeled.byline_looks else return unlabeled

  // A heading stops follow-ups, so the false ones have to go before those are looked for.
  headed = as_text(unlabeled.lines, false_headings(unlabeled.lines, looks))
  Paste { lines: with_follow_ups(headed, looks), byline_looks: looks }
}
