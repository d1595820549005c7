fn only(index: Int, x: F64) -> Poses {
  Map.of([index], storm => (storm, Pose { x, y: 0.0, scale: 1.0, grown: 1.0 }))
}

test "a cloud drifts part of the way to its target" {
  expect drift(only(3, 0.0), only(3, 100.0), 0.25) == only(3, 25.0)
}

test "one cloud fades out as another fades in" {
  midway = drift(only(3, 0.0), only(4, 100.0), 0.25)
  expect midway.map((index, pose) => (index, pose.opacity)) == [(3, 0.75), (4, 0.25)]
  expect drift(midway, only(4, 100.0), 1.0) == only(4, 100.0)
}
