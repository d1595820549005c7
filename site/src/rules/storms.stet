// Divides messages into storms. The rules in SPEC.md are kept, and proved, here and in kinds.stet.

// A time on the chat's own clock, in seconds since 1970. The range has room for any 4-digit year.
pub type Instant = Int where -1_000_000_000_000 <= it <= 1_000_000_000_000

// The sender is a position in the chat's list of people.
pub data Message { at: Instant, sender: Size }

pub type Storm { pub readonly messages: List<Message> }
  claim @messages.size > 0

pub fn Storm.first(self) -> Message {
  claim result == @messages.first()

  @messages[0]
}

pub fn Storm.last(self) -> Message {
  claim result == @messages.last()

  @messages[@messages.size - 1]
}

pub fn Storm.seconds(self) -> Int { @last().at - @first().at }

// The storms are kept with the cutoff that made them, so the two can't get out of step.
pub type Weather { pub readonly cutoff: Size, pub readonly storms: List<Storm> }
  // Each storm runs forward in time, and has no pause longer than the cutoff.
  claim every storm in @storms { is_unbroken(storm.messages, @cutoff) }
  // No conversation is cut short: only a longer pause separates one storm from the next.
  claim every i in 1..@storms.size { @storms[i].first().at - @storms[i - 1].last().at > @cutoff }

spec fn is_unbroken(messages: [Message], cutoff: Int) -> Bool {
  every i in 1..messages.size { 0 <= messages[i].at - messages[i - 1].at <= cutoff }
}

pub fn in_time_order(pasted: [Message]) -> List<Message> {
  claim is_permutation(result, pasted)
  claim every i in 1..result.size { result[i - 1].at <= result[i].at }

  // Equal timestamps keep their pasted order.
  claim keeps_ties(result, pasted, (a, b) => a.at < b.at)

  pasted.sorted_by(message => message.at)
}

pub fn Weather.new(pasted: [Message], cutoff: Size) -> Weather {
  claim result.cutoff == cutoff

  // Laid end to end, the storms are the whole thread in order.
  claim result.storms.flat_map(storm => storm.messages) == in_time_order(pasted)

  // No message is lost, repeated or made up.
  claim is_permutation(result.storms.flat_map(storm => storm.messages), pasted)

  thread = in_time_order(pasted)
  var storms = List<Storm>(), start = 0
  for i, message in thread {
    invariant start <= i and (i < thread.size or start == i)
    invariant storms.flat_map(storm => storm.messages) == thread[..start]

    if i + 1 == thread.size or thread[i + 1].at - message.at > cutoff {
      storms.push(Storm { messages: thread[start..i + 1] })
      start = i + 1
    }
  }

  Weather { cutoff, storms }
}
