// Names a storm by how many people spoke in it.
import ./storms { Message, Storm }

pub table Kind | label: Str  | noun: Str   | meaning: Str {
  monologue    | "Monologue" | "monologue" | "one voice"
  duet         | "Duet"      | "duet"      | "exactly two voices"
  pile_on      | "Pile-on"   | "pile-on"   | "three voices or more"
}

// Each person who spoke, in the order that they joined in.
pub fn voices(messages: [Message]) -> List<Size> {
  claim every message in messages { result.has(message.sender) }
  claim every person in result { messages.any(message => message.sender == person) }
  claim every j in 0..result.size {
    every i in 0..j { result[i] != result[j] }
  }

  var people = List<Size>()
  for message in messages {
    if not people.has(message.sender) { people.push(message.sender) }
  }

  people
}

spec fn exactly_two_spoke(messages: [Message]) -> Bool {
  any a in messages {
    any b in messages {
      a.sender != b.sender and every m in messages { m.sender == a.sender or m.sender == b.sender }
    }
  }
}

pub fn kind_of(storm: Storm) -> Kind {
  claim (result == :duet) == exactly_two_spoke(storm.messages)
  claim (result == :monologue) == storm.messages.all(m => m.sender == storm.messages[0].sender)

  match voices(storm.messages).size {
    1 => :monologue
    2 => :duet
    else => :pile_on
  }
}

// The indexes of the storms of one kind.
pub fn storms_of_kind(storms: [Storm], kind: Kind) -> List<Size> {
  claim every index in 0..storms.size { result.has(index) == (kind_of(storms[index]) == kind) }

  // None is counted twice, and none is made up.
  claim result.size == storms.count(storm => kind_of(storm) == kind)

  var found = List<Size>()
  for index, storm in storms {
    if kind_of(storm) == kind { found.push(index) }
  }

  found
}
