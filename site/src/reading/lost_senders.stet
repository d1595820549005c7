// A line may have a time, but no name that can be read. This tells a sender's line, such as
// "Cy :tada:  9:02", from a sentence that mentions a time.
import unicode
import ./badges { without_badges }
import ./clock { mentions_time }
import ./cuts { Timed }
import ./lines { Likeness }
import ./looks { Look }
import ./marks {
  is_letter_or_digit, marks_closing_time, marks_opening_remark, padding, sentence_ends,
}
import ./senders { ends_with_lead_in, find_sender }

// The line has had the badges before its time removed. `above` is the line above, if that has no
// time.
pub fn likeness_of(line: Timed, above: Str) -> Likeness {
  (lead, after) = (line.before[..], line.after[..])
  is_time_first = lead.trim_chars(padding).is_empty()
  look = Look(line, if is_time_first { :time_then_name } else { :name_then_time })

  // Words that read as a sentence are surely one only if just a space sets them off from the time.
  wordy: Likeness = if look.gap == :space { :sentence } else { :doubtful(look) }

  // "9:00-10:00" is a meeting.
  if mentions_time(lead) or mentions_time(after) { return wordy }
  tail = without_asides(after)
  has_lead = lead.char_list().any(is_letter_or_digit)
  if not tail.trim_chars(marks_closing_time).is_empty() {
    return if not has_lead and has_capitals_of_name(tail) { :sender } else { wordy }
  }

  if not has_lead {
    // An indent or a separator shows that the name is on a line above.
    is_below_name = not lead.trim_start_chars(marks_opening_remark).is_empty()
      or without_badges(above) != above
      or has_capitals_of_name(above)
    return if is_below_name { :sender } else { wordy }
  }

  if ends_with_lead_in(lead.trim_chars(padding).lower_ascii()) { return wordy }
  if lead.ends_with("  ") or lead.ends_with("\t") { return :sender }
  if find_sender(lead, "", false) is none and not has_capitals_of_name(lead) { return wordy }

  // With an aside, as in "Lunch 12:30 (maybe)", it could be either.
  if tail == after { :sender } else { :doubtful(look) }
}

// Removes any badges from the text after a time, and a last word such as "(edited)".
fn without_asides(after: Str) -> Text {
  plain = without_badges(after)
  (rest, some(word)) = plain.trim_end().cut_last(' ') else return plain
  if word.starts_with("(") and word.ends_with(")") { rest } else { plain }
}

// Most words of a name begin with a capital or a digit, and most of a sentence's don't.
fn has_capitals_of_name(text: Str) -> Bool {
  initials =
    text.words().list().filter_map(word => word.char_list().first_where(is_letter_or_digit))
  initials.count(first => unicode.is_upper(first) or first.is_digit()) * 2 > initials.size
    and text.trim_end().trim_end_chars(sentence_ends) == text.trim_end()
}
