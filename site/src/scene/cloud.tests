import ../rules/helpers { storm_of }

test "each voice has a tower, with a puff for each of its messages" {
  towers = Cloud(storm_of([4, 2, 4, 4, 7])).towers
  expect towers.map(tower => tower.person) == [4, 2, 7]
  expect towers.map(tower => tower.puffs.map(puff => puff.born)) == [[0, 2, 3], [1], [4]]
}

test "the same messages make a taller and narrower cloud when they come faster" {
  senders: List<Size> = [0, 1, 0, 1, 0, 1, 0, 1]
  slow = Cloud(storm_of(senders, seconds_apart: 200))
  fast = Cloud(storm_of(senders, seconds_apart: 2))
  expect slow.fury == 0.0 and fast.fury == 1.0
  expect fast.height > slow.height and fast.width < slow.width
}

test "more voices make a wider cloud" {
  expect Cloud(storm_of([0, 1, 2, 3])).width > Cloud(storm_of([0, 1, 0, 1])).width
  expect Cloud(storm_of([0, 1, 0, 1])).width > Cloud(storm_of([0, 0, 0, 0])).width
}

test "a huge storm in a single instant still has a cloud that's cheap to paint" {
  cloud = Cloud(storm_of(List.filled_by(2000, i => i % 40), seconds_apart: 0))
  expect cloud.towers.sum(tower => tower.puffs.size) == 12 * 14
  expect cloud.fury == 1.0
}
