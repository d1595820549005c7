import ../reading/chat { read_chat }
import ../rules/storms { Weather }

fn storms_at(times: [Str]) -> List<Storm> {
  Weather(read_chat(times.map(time => "{time} Ann").join("\n")).messages, 60).storms
}

test "a week runs from Monday's first minute to Sunday's last" {
  storms =
    storms_at(["2027-01-03 23:50", "2027-01-04 00:00", "2027-01-10 23:50", "2027-01-11 00:00"])
  found = week_of(storms, 2, true)
  expect (found.first, found.end, found.first_hour, found.last_hour) == (1, 3, 0, 24)
}

test "a chat without dates starts its week on its first day" {
  expect week_of(storms_at(["10:00", "09:00"]), 1, false).start == 0
}

fn bounds_at(times: [Str]) -> List<Area> {
  storms = storms_at(times)
  clouds = storms.map(storm => Cloud(storm))
  calendar = Calendar { week: week_of(storms, 0, true), grid: Area { width: 700.0, height: 500.0 } }
  calendar.arrange(storms, clouds).map((index, pose) => pose.bounds(clouds[index]))
}

test "a cloud is centered on its day and its time" {
  center = bounds_at(["2027-01-06 10:30"])[0].center()
  expect center.x.is_near(250.0, 0.001) and center.y.is_near(125.0, 0.001)
}

test "two storms that are minutes apart stand side by side" {
  bounds = bounds_at(["2027-01-06 10:30", "2027-01-06 10:35"])
  expect 200.0 <= bounds[0].left
    and bounds[0].right() <= bounds[1].left
    and bounds[1].right() <= 300.0
}
