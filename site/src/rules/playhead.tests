import ./helpers { storm_of }

test "positions run through each storm in turn" {
  storms = [storm_of([0, 1]), storm_of([2]), storm_of([1, 0])]
  expect spot_at(storms, 1) == Spot { storm: 0, step: 1 }
  expect spot_at(storms, 2) == Spot { storm: 1, step: 0 }
  expect spot_at(storms, 5) is none
  expect start_of(storms, 2) == 3
}

test "lightning jumps from each speaker to the next" {
  storm = storm_of([4, 2, 2])
  expect bolt_at(storm, 0) == Bolt { from: none, to: 4 }
  expect bolt_at(storm, 1) == Bolt { from: 4, to: 2 }
  expect bolt_at(storm, 2) == Bolt { from: 2, to: 2 }
}

test "a fast storm plays faster than a slow one" {
  fast = storm_of([0, 1, 0], seconds_apart: 5)
  slow = storm_of([0, 1, 0], seconds_apart: 200)
  expect hold_at(fast, 1) < hold_at(slow, 1) < hold_at(slow, 2)
}

test "the cast fills up as the storm goes on" {
  storm = storm_of([4, 2, 7])
  expect cast_at(storm, 1) == Cast { starter: 4, speaker: 2, ender: none, joined: [4, 2] }
  expect cast_at(storm, 2) == Cast { starter: 4, speaker: 7, ender: 7, joined: [4, 2, 7] }
}
