fn senders_by_storm(sent: [(Instant, Size)], cutoff: Size) -> List<List<Size>> {
  weather = Weather(sent.map(((at, sender)) => Message { at, sender }), cutoff)
  weather.storms.map(storm => storm.messages.map(message => message.sender))
}

test "a pause as long as the cutoff stays in the storm, and one second more ends it" {
  expect senders_by_storm([(0, 0), (60, 1), (121, 2)], 60) == [[0, 1], [2]]
}

test "a storm may outlast the cutoff if no single pause does" {
  expect senders_by_storm([(0, 0), (50, 1), (100, 2), (150, 3)], 60) == [[0, 1, 2, 3]]
}

test "messages are sorted by time, and ties stay as they were pasted" {
  expect senders_by_storm([(500, 4), (10, 3), (10, 1), (0, 5), (10, 2)], 60) == [[5, 3, 1, 2], [4]]
}

test "an empty chat has no storms" { expect senders_by_storm([], 60).is_empty() }

test "ties keep their order in a long and shuffled paste" (times: List<u8>) {
  pasted = List.filled_by(times.size, i => Message { at: times[i] % 4, sender: times.size - i })
  thread = Weather(pasted, 0).storms.flat_map(storm => storm.messages)
  for at in 0..4 {
    expect thread.filter(m => m.at == at) == pasted.filter(m => m.at == at)
  }
}
