// Regroups the clouds as monologues, duets and pile-ons, with the biggest of each kind first.
import ../rules/kinds { Kind }
import ./cloud { Cloud }
import ./geometry { Area }
import ./poses { Pose, Poses }

const heading_height = 42.0
const gap = 7.0

// A pane shows at most one cloud for each this many square pixels.
const least_room = 1100.0

// `shown` holds the indexes of the storms that there's room for, out of the kind's `total`.
pub data Group { kind: Kind, pane: Area, total: Int, shown: List<Int> }

pub fn group_of(kind: Kind, members: [Size], clouds: [Cloud], sky: Area) -> Group {
  pane = pane_of(kind, sky)
  var shown = members.map(index => Int(index)).sorted_by(index => -clouds[index].messages)
  shown.truncate((pane.width * (pane.height - heading_height) / least_room).to_int_clamped(1, 80))
  Group { kind, pane, total: members.size, shown }
}

pub fn Group.title(self) -> Text { @total.with_noun(@kind.noun, "{@kind.noun}s") }

pub fn Group.caption(self) -> Text {
  if @shown.size < @total { "the biggest {@shown.size} are shown" } else { @kind.meaning }
}

// Where each pane starts and how much of the sky it takes. Pile-ons have the largest clouds.
table share_of(kind: Kind) -> (F64, F64) {
  :monologue => (0.0, 0.29)
  :duet      => (0.29, 0.3)
  :pile_on   => (0.59, 0.41)
}

// The panes are side by side, or one above another on a phone.
fn pane_of(kind: Kind, sky: Area) -> Area {
  (start, share) = share_of(kind)
  (width, height) = (sky.width - gap, sky.height - gap)
  if sky.width < 560.0 {
    Area { left: gap, top: gap + height * start, width: width - gap, height: height * share - gap }
  } else {
    Area { left: gap + width * start, top: gap, width: width * share - gap, height: height - gap }
  }
}

// All the clouds are drawn to one scale, the largest at which they fit, so sizes can be compared.
pub fn arrange_groups(groups: [Group], clouds: [Cloud]) -> Poses {
  var scale = 0.9
  while scale > 0.02 and not groups.all(group => group.fits(clouds, scale)) { scale *= 0.95 }
  var poses = Map<Int, Pose>()
  for group in groups { group.place(clouds, scale, edit poses) }
  poses
}

data Row { storms: List<Int> = [], width: F64 = 0.0, height: F64 = 0.0 }

// Fills rows as words fill lines. A row's size includes a gap for each cloud.
fn Group.rows(self, clouds: [Cloud], scale: F64) -> List<Row> {
  var rows = List<Row>()
  for index in @shown {
    width = clouds[index].width * scale + gap
    has_room = rows.last() is some(last) and last.width + width <= @pane.width - gap
    if not has_room { rows.push(Row {}) }
    edit row = rows[rows.size - 1]
    row.storms.push(index)
    row.width += width
    row.height = max(row.height, clouds[index].height * scale + gap)
  }

  rows
}

fn Group.spare_height(self, rows: [Row]) -> F64 {
  @pane.height - heading_height - rows.sum(row => row.height)
}

fn Group.fits(self, clouds: [Cloud], scale: F64) -> Bool {
  rows = @rows(clouds, scale)
  @spare_height(rows) >= 0.0 and rows.all(row => row.width <= @pane.width)
}

fn Group.place(self, clouds: [Cloud], scale: F64, edit poses: Poses) {
  rows = @rows(clouds, scale)
  leading = @spare_height(rows) / F64(rows.size + 1)
  var y = @pane.top + heading_height - gap
  for row in rows {
    y += leading + row.height
    spacing = (@pane.width - row.width) / F64(row.storms.size + 1)
    var left = @pane.left + spacing
    for index in row.storms {
      width = clouds[index].width * scale + gap
      poses[index] = Pose { x: left + width / 2.0, y, scale, grown: F64(clouds[index].messages) }
      left += width + spacing
    }
  }
}
