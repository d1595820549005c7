// The lines that are left out, and why.
import ./clock { mentions_time }
import ./plain { plain_text }

pub table Problem | explanation: Str {
  no_stamp        | "doesn't have a time and a sender"
  bad_date        | "needs a real date"
  no_date         | "has no date on it or above it"
  no_sender       | "has only a time, and doesn't closely follow a message"
  out_of_place    | "looks like a notice or a message's text"
}

pub data Skipped { key line_number: Int, text: Text, problem: Problem }

// Splits the lines into those that have a time, which may be lost messages, and the rest.
pub fn timed_and_untimed(skipped: [Skipped]) -> (List<Skipped>, List<Skipped>) {
  claim result.0 == skipped.filter(line => has_time(line.text))
  claim result.1 == skipped.filter(line => not has_time(line.text))

  var timed = List<Skipped>(), untimed = List<Skipped>()
  for line in skipped {
    if has_time(line.text) { timed.push(line) } else { untimed.push(line) }
  }

  (timed, untimed)
}

pub fn has_time(pasted: Str) -> Bool { mentions_time(plain_text(pasted)) }
