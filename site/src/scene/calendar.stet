// Arranges one week's clouds on a calendar, each at the day and the hour when its storm began.
import ../rules/pauses { day, hour }
import ../rules/storms { Storm }
import ./cloud { Cloud }
import ./geometry { Area }
import ./poses { Pose, Poses }

const week = 7 * day
const first_monday = 4 * day

// The storms from `first` up to `end` began in the week, at hours within the two that are given.
pub data Week { start: Int, first: Int, end: Int, first_hour: Int, last_hour: Int }

// A week starts on Monday, or on the chat's first day if it has no dates.
pub fn week_of(storms: [Storm], index: Int, has_dates: Bool) -> Week {
  began = storms[index].first().at
  start = began - (began - if has_dates { first_monday } else { 0 }).floor_mod(week)
  first = storms.partition_point(storm => storm.first().at < start)
  end = storms.partition_point(storm => storm.first().at < start + week)

  // The working day always shows, and the hours stretch to take in anything outside it.
  var found = Week { start, first, end, first_hour: 8, last_hour: 18 }
  for storm in storms[first..end] {
    even_hour = storm.first().at.floor_mod(day) / (2 * hour) * 2
    found.first_hour = min(found.first_hour, even_hour)
    found.last_hour = max(found.last_hour, even_hour + 2)
  }

  found
}

pub data Calendar { week: Week, grid: Area }

pub fn Calendar.new(shown: Week, sky: Area) -> Calendar {
  grid = Area { left: 42.0, top: 92.0, width: sky.width - 50.0, height: sky.height - 100.0 }
  Calendar { week: shown, grid }
}

pub fn Calendar.column(self, weekday: Int) -> Area {
  width = @grid.width / 7.0
  Area { ..@grid, left: @grid.left + width * F64(weekday), width }
}

pub fn Calendar.y_at(self, since_midnight: Int) -> F64 {
  hours = F64(since_midnight) / F64(hour) - F64(@week.first_hour)
  @grid.top + @grid.height * hours / F64(@week.last_hour - @week.first_hour)
}

pub fn Calendar.arrange(self, storms: [Storm], clouds: [Cloud]) -> Poses {
  var poses = Map<Int, Pose>()
  for index in @week.first..@week.end {
    (cloud, began) = (clouds[index], storms[index].first().at)
    column = @column((began - @week.start) / day)

    // Storms that are close together shrink, and take turns at each side of their column.
    is_crowded = @is_crowded(storms, index)
    room = column.width * if is_crowded { 0.56 } else { 0.96 }
    scale = cloud.scale_to_fit(room, 48.0, most: min(0.37, column.width / 170.0))
    side = if is_crowded { F64(index % 2) - 0.5 } else { 0.0 }
    poses[index] = Pose {
      x: column.center().x + side * column.width * 0.44,
      y: @y_at(began.floor_mod(day)) + cloud.height * scale / 2.0,
      scale,
      grown: F64(cloud.messages),
    }
  }

  poses
}

fn Calendar.is_crowded(self, storms: [Storm], index: Int) -> Bool {
  [index - 1, index + 1].any(other => {
    neighbor = storms.get(other) else return false
    @y_at((neighbor.first().at - storms[index].first().at).abs()) - @y_at(0) < 26.0
  })
}
