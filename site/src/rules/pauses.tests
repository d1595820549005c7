test "pauses are measured in time order, however the lines were pasted" {
  pasted = [100, 0, 30, 30].map(at => Message { at, sender: 0 })
  expect pauses_in(pasted) == [30, 0, 70]
  expect pauses_in([]).is_empty()
}

test "the cutoff falls midway between the replies and the lulls" {
  // The candidates from 2 to 45 minutes all part these alike, and the fifth of those nine is 10.
  rhythm = learn([20, 40, hour, 90, 2 * hour, 30, 10, 3 * hour])
  expect rhythm == Rhythm { reply: 30, lull: 2 * hour, cutoff: 10 * minute }
}

test "a slower chat gets a longer cutoff" {
  expect learn([20 * minute, day, 40 * minute, 50 * minute, 2 * day])?.cutoff == 4 * hour
}

test "nights and a long holiday don't hide the lulls within a day" {
  pauses = List.filled(40, 45) + List.filled(6, hour) + [15 * hour, 15 * hour, 400 * day]
  expect learn(pauses)?.cutoff == 10 * minute
}

test "nothing is learned from pauses that are all much alike" {
  expect learn([]) is none
  expect learn([hour]) is none
  expect learn([0, 0, 0]) is none
  expect learn([0, 60, 0, 120, 60, 180]) is none
}

test "a learned cutoff is a round one between the usual reply and the usual lull" (
  drawn: List<u16>,
) {
  rhythm = learn(drawn.map(pause => Int(pause))) else return
  expect cutoffs.has(rhythm.cutoff)
  expect rhythm.reply <= rhythm.cutoff < rhythm.lull
}

test "a pause that equals a cutoff is counted on its short side" {
  counts = histogram([0, 30, 31, 60, 61, day, day + 1])
  expect counts[..4] == [2, 2, 1, 0] and counts[17..] == [0, 1, 1]
}
