// Counts what each person has done to the weather.
import ./kinds { kind_of }
import ./storms { Storm }

pub data Tally { started: Int = 0, ended: Int = 0, monologues: Int = 0 }

// Returns a tally for each person. Whoever gives a monologue has both started it and ended it.
pub fn tallies(storms: [Storm], people: Size) -> List<Tally> {
  claim result.size == people
  claim every person in 0..people {
    result[person].started == storms.count(storm => storm.first().sender == person)
  }

  claim every person in 0..people {
    result[person].ended == storms.count(storm => storm.last().sender == person)
  }

  var counted = List.filled(people, Tally {})
  for storm in storms {
    counted[storm.first().sender].started += 1
    counted[storm.last().sender].ended += 1
    if kind_of(storm) == :monologue { counted[storm.first().sender].monologues += 1 }
  }

  counted
}

// The highest of some counts, and the index of every one that reaches it.
pub data Lead { count: Int, holders: List<Int> }

pub fn lead_in(counts: [Int]) -> Lead {
  count = counts.max() else 0
  indexes = List.filled_by(counts.size, index => Int(index))
  Lead { count, holders: indexes.filter(index => counts[index] == count) }
}
