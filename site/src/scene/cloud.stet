// Gives a storm its cloud. Each voice raises a tower, to which each of its messages adds a puff. A
// slow storm lies long and flat, and a fast one piles up.
import math { pi }
import ../rules/kinds { voices }
import ../rules/storms { Storm }
import ./geometry { blend, scatter }

// A tower ends in a small round shoulder on each side, which has this radius.
pub const shoulder = 16.0

const most_towers = 12
const most_puffs_in_tower = 14

// The origin is the middle of the cloud's base. `born` counts the storm's messages before this one.
pub data Puff { x: F64, y: F64, radius: F64, born: Int }

pub data Tower { person: Int, x: F64, reach: F64, puffs: List<Puff> }

pub data Cloud { towers: List<Tower>, messages: Int, fury: F64, width: F64, height: F64 }

pub fn Cloud.scale_to_fit(self, width: F64, height: F64, most: F64 = 1.0) -> F64 {
  min(most, min(width / @width, height / @height))
}

// Runs from 0, for a message every two minutes or a lone one, to 1, for one every eight seconds.
pub fn fury_of(storm: Storm) -> F64 {
  if storm.messages.size == 1 { return 0.0 }

  // The extra half minute keeps a chat that's stamped to the minute from seeming infinitely fast.
  pause = F64(storm.seconds() + 30) / F64(storm.messages.size - 1)
  ((120.0 / pause).ln() / (120.0 / 8.0).ln()).clamp(0.0, 1.0)
}

pub fn Cloud.new(storm: Storm) -> Cloud {
  fury = fury_of(storm)
  people = voices(storm.messages)
  var towers = people[..min(people.size, most_towers)].map(person => tower_of(storm, person, fury))
  width = line_up(edit towers)
  tops = towers.flat_map(tower => tower.puffs.map(puff => puff.radius - puff.y))
  height = tops.max() else panic("a storm has a message")
  Cloud { towers, messages: storm.messages.size, fury, width, height }
}

fn tower_of(storm: Storm, person: Int, fury: F64) -> Tower {
  var steps = List<Int>()
  for step, message in storm.messages {
    if message.sender == person { steps.push(step) }
  }

  count = min(steps.size, most_puffs_in_tower)
  seed = storm.first().at + person
  puffs = List.filled_by(count, rank => puff_of(rank, fury, seed, steps[rank * steps.size / count]))
  reach = puffs.map(puff => puff.x.abs() + puff.radius).max() else panic("a voice has a message")
  Tower { person, x: 0.0, reach: reach + shoulder, puffs }
}

// Puffs fan out from the tower's foot, at angles that the golden ratio keeps from bunching.
fn puff_of(rank: Int, fury: F64, seed: Int, born: Int) -> Puff {
  distance = 15.0 * F64(rank).pow(0.65)
  angle = pi * blend(0.08, 0.92, (F64(rank) * 0.618 - 0.15).floor_mod(1.0))
  radius = blend(20.0, 26.0, scatter(seed, rank)) + 4.0 * fury
  Puff {
    x: distance * angle.cos() * blend(1.7, 0.6, fury),
    y: -radius - distance * angle.sin() * blend(0.15, 2.0, fury),
    radius,
    born,
  }
}

// Stands the first speaker in the middle and the rest on alternate sides. Returns the whole width.
fn line_up(edit towers: List<Tower>) -> F64 {
  var left = 0.0, right = 0.0
  for i in 0..towers.size {
    edit tower = towers[i]

    // The outer towers huddle closer, so that a crowd makes a heap and not a fence.
    overhang = tower.reach * 0.3 - if i <= 2 { 10.0 } else { 28.0 }
    tower.x = if i == 0 { 0.0 } else if i % 2 == 1 { right + overhang } else { left - overhang }
    left = min(left, tower.x - tower.reach)
    right = max(right, tower.x + tower.reach)
  }

  for edit tower in towers { tower.x -= (left + right) / 2.0 }
  right - left
}
