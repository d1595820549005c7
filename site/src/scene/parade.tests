import ../rules/helpers { storm_of }

test "past storms are whole and to the left, and the current one has grown only so far" {
  clouds = List.filled(3, Cloud(storm_of([0, 1, 0, 1, 0])))
  poses = arrange_parade(clouds, Spot { storm: 1, step: 2 }, Area { width: 900.0, height: 380.0 })
  left_to_right = poses.map((index, pose) => (pose.x, index, pose.grown)).sorted_by(row => row.0)
  expect left_to_right.map(((_, index, grown)) => (index, grown)) == [(0, 5.0), (1, 3.0), (2, 1.0)]
}
