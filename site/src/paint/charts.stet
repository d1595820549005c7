// Paints the lines and labels that the clouds are arranged on.
import browser
import ../rules/pauses { day, hour }
import ../scene/calendar { Calendar }
import ../scene/geometry { Area }
import ../scene/groups { Group }
import ../wording
import ./pen { Pen, slab, write }

const pane = "rgb(255 255 255 / 0.07)"
const faint = "#c3cdf2"

pub fn paint_calendar(pen: Pen, calendar: Calendar, has_dates: Bool) {
  for weekday in 0..7 {
    column = calendar.column(weekday)
    slab(
      pen,
      pane,
      column.left + 2.0,
      column.top - 36.0,
      column.width - 4.0,
      column.height + 42.0,
      corner: 8.0,
    )
    name = wording.day_name(calendar.week.start + weekday * day, has_dates)
    label = name.words().list()[..2].join(" ")
    size = if column.width < 70.0 { 10.0 } else { 13.0 }
    write(pen, label, "white", column.center().x, column.top - 22.0, size, room: column.width - 8.0)
  }

  grid = calendar.grid
  for hours in calendar.week.first_hour..=calendar.week.last_hour by 2 {
    y = calendar.y_at(hours * hour)
    slab(pen, pane, grid.left, y, grid.width, 1.0)
    write(pen, "{hours.zero_pad(2)}:00", faint, grid.left / 2.0 + 1.0, y, 10.0)
  }
}

pub fn paint_groups(pen: Pen, groups: [Group]) {
  for group in groups {
    area = group.pane
    slab(pen, pane, area.left, area.top, area.width, area.height, corner: 10.0)
    write(pen, group.title(), "white", area.center().x, area.top + 15.0, 15.0)
    write(pen, group.caption(), faint, area.center().x, area.top + 31.0, 10.5)
  }
}

pub fn paint_highlight(pen: Pen, area: Area, color: Str) {
  pen.begin_path()
  pen.round_rect(area.left - 4.0, area.top - 5.0, area.width + 8.0, area.height + 9.0, 9.0)
  pen.stroke_style = color
  pen.line_width = 2
  pen.stroke()
}
