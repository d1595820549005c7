import ./helpers { storm_of }

test "a storm's kind goes by its voices, and not by its messages or its turns" {
  expect kind_of(storm_of([3])) == :monologue
  expect kind_of(storm_of([3, 3])) == :monologue
  expect kind_of(storm_of([3, 1])) == :duet
  expect kind_of(storm_of([3, 1, 3, 1, 1, 3])) == :duet
  expect kind_of(storm_of([3, 1, 0, 1, 3])) == :pile_on
}

expect voices(storm_of([3, 1, 3, 0]).messages) == [3, 1, 0]
