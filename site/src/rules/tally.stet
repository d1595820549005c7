// Counts what each person has done to the weather.
import ./kinds { kind_of }
import ./storms { Storm }

pub data Tally { started: Int = 0, ended: Int = 0, monologues: Int = 0 }

spec fn is_alone_in(storm: Storm, person: Int) -> Bool {
  every message in storm.messages { message.sender == person }
}

// Returns a tally for each person. Whoever gives a monologue has both started it and ended it.
pub fn tallies(storms: [Storm], people: Size) -> List<Tally> {
  claim result.size == people
  claim every person in 0..people {
    result[person].started == storms.count(storm => storm.first().sender == person)
  }

  claim every person in 0..people {
    result[person].ended == storms.count(storm => storm.last().sender == person)
  }

  // A person's monologues are the storms in which nobody else spoke.
  claim every person in 0..people {
    result[person].monologues == storms.count(storm => is_alone_in(storm, person))
  }

  // No storm's start or end goes uncounted.
  claim every storm in storms {
    storm.first().sender < people and storm.last().sender < people
  }

  var counted = List.filled(people, Tally {})
  for storm in storms {
    counted[storm.first().sender].started += 1
    counted[storm.last().sender].ended += 1
    if kind_of(storm) == :monologue { counted[storm.first().sender].monologues += 1 }
  }

  counted
}

// The highest of some counts, and the index of every one that reaches it.
pub data Lead { count: Int, holders: List<Int> }

pub spec fn Lead.is_lead_in(self, counts: [Int]) -> Bool {
  @holders.is_empty() == counts.is_empty()
    and every i, count in counts { count <= @count and @holders.has(i) == (count == @count) }
    and every holder in @holders { 0 <= holder < counts.size }
    and every i in 1..@holders.size { @holders[i - 1] < @holders[i] }
}

pub fn lead_in(counts: [Int]) -> Lead {
  claim result.is_lead_in(counts)

  count = counts.max() else 0
  indexes = List.filled_by(counts.size, index => Int(index))
  Lead { count, holders: indexes.filter(index => counts[index] == count) }
}

pub data Leaders { starters: Lead, enders: Lead }

// Who started the most storms, and who ended the most.
pub fn leaders(storms: [Storm], people: Size) -> Leaders {
  spec everyone = range_list(0, people)
  spec starts = everyone.map(person => storms.count(storm => storm.first().sender == person))
  spec ends = everyone.map(person => storms.count(storm => storm.last().sender == person))
  claim result.starters.is_lead_in(starts)
  claim result.enders.is_lead_in(ends)

  // Nobody is blamed for what they never did.
  claim every person in result.starters.holders {
    storms.is_empty() or storms.any(storm => storm.first().sender == person)
  }

  claim every person in result.enders.holders {
    storms.is_empty() or storms.any(storm => storm.last().sender == person)
  }

  counted = tallies(storms, people)
  prove if storms.first() is some(storm) {
    counted[storm.first().sender].started > 0 and counted[storm.last().sender].ended > 0
  }

  Leaders {
    starters: lead_in(counted.map(tally => tally.started)),
    enders: lead_in(counted.map(tally => tally.ended)),
  }
}
