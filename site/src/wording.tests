expect [0, 59, 600, 3661, 90_000].map(span) == ["0 s", "59 s", "10 min", "1 h 1 min 1 s", "1 d 1 h"]

test "a moment is named by its date, or by its day's number if the chat has no dates" {
  expect moment(1_799_053_379, true) == "Mon 4 Jan, 09:02"
  expect moment(-60, true) == "Wed 31 Dec, 23:59"
  expect moment(3 * day, true) == "Sun 4 Jan, 00:00"
  expect moment(day + hour, false) == "Day 2, 01:00"
}

test "a long list of names is cut short" {
  expect listed(["A"]) == "A"
  expect listed(["A", "B", "C"]) == "A, B and C"
  expect listed(["A", "B", "C", "D"]) == "A, B and 2 others"
}
