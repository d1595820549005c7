import ../rules/helpers { storm_of }
import ../rules/kinds { kind_of, storms_of_kind }
import ./geometry { Point }

test "a crowded group keeps its biggest storms, and says so" {
  storms = List.filled_by(100, i => storm_of(List.filled(i + 1, Size(0))))
  clouds = storms.map(storm => Cloud(storm))
  sky = Area { width: 1400.0, height: 600.0 }
  group = group_of(:monologue, storms_of_kind(storms, :monologue), clouds, sky)
  expect group.title() == "100 monologues" and group.caption() == "the biggest 80 are shown"
  expect group.shown.first() == 99 and group.shown.last() == 20
}

fn are_apart(a: Area, b: Area) -> Bool {
  a.right() <= b.left or b.right() <= a.left or a.bottom() <= b.top or b.bottom() <= a.top
}

test "each cloud is inside its own kind's pane, and none overlap" (shapes: List<(u8, u8, u8)>) {
  sky = Area { width: each(240.0, 360.0, 900.0), height: 300.0 }
  storms = shapes.map(((length, people, pace)) => {
    storm_of(List.filled_by(length % 40 + 1, i => i % (people % 5 + 1)), seconds_apart: pace)
  })

  clouds = storms.map(storm => Cloud(storm))
  groups = Kind.all.map(kind => group_of(kind, storms_of_kind(storms, kind), clouds, sky))
  var taken = List<Area>()
  for index, pose in arrange_groups(groups, clouds) {
    (area, pane) = (pose.bounds(clouds[index]), pane_of(kind_of(storms[index]), sky))
    expect pane.is_within(0.0, Point { x: area.left, y: area.top })
    expect pane.is_within(0.0, Point { x: area.right(), y: area.bottom() })
    expect taken.all(other => are_apart(area, other))
    taken.push(area)
  }

  expect taken.size == groups.sum(group => group.shown.size)
}
