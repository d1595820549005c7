// Paints the office, with a coworker at each desk and a lightning rod above each coworker.
import browser
import math { pi, tau }
import unicode
import ../scene/seating { Desk, Office, ground_height }
import ./pen { Pen, disc, slab, write }

const ink = "#232a4d"

pub fn paint_office(pen: Pen, office: Office) {
  walls = office.walls
  slab(pen, ink, walls.left, walls.top, walls.width, walls.height)
  slab(pen, "#39426f", walls.left - 6.0, walls.top - 5.0, walls.width + 12.0, 9.0, corner: 3.0)
  room_width = (walls.width - 16.0) / F64(office.desks.size) - 4.0
  for desk in office.desks {
    pen.save()
    pen.translate(desk.x, walls.bottom())
    paint_name(pen, desk, room_width)
    pen.scale(office.scale, office.scale)
    paint_room(pen, desk, room_width / office.scale)
    paint_coworker(pen, desk)
    paint_furniture(pen, desk)
    pen.restore()
  }
}

// From here on, the origin is the middle of the room's floor.
fn paint_name(pen: Pen, desk: Desk, width: F64) {
  size = if width < 70.0 { 10.5 } else { 13.0 }
  name = unicode.truncate(desk.label, (width / size * 2.4).to_int_clamped(4, 20))
  write(pen, name, "hsl({desk.hue} 85% 76%)", 0.0, ground_height / 2.0, size, room: width)
}

fn paint_room(pen: Pen, desk: Desk, width: F64) {
  slab(pen, "#ffeec4", -width / 2.0, -102.0, width, 98.0, corner: 3.0)
  slab(pen, "#dfbd8c", -width / 2.0, -14.0, width, 10.0)
  slab(pen, "#39426f", -1.5, -140.0, 3.0, 26.0)
  disc(pen, "hsl({desk.hue} 85% 66%)", 0.0, -142.0, 5.0)
}

fn paint_coworker(pen: Pen, desk: Desk) {
  slab(pen, "hsl({desk.hue} 55% 44%)", -22.0, -46.0, 28.0, 32.0, corner: 11.0)
  disc(pen, "hsl({desk.hue} 80% 66%)", -8.0, -57.0, 14.0)
  for eye in [-11.0, -2.0] { disc(pen, ink, eye, -59.0, 1.7) }
  pen.begin_path()
  pen.arc(-6.5, -53.5, 3, 0, pi)
  pen.fill()
}

fn paint_furniture(pen: Pen, desk: Desk) {
  slab(pen, "#9a6a48", -27.0, -26.0, 54.0, 19.0, corner: 1.0)
  slab(pen, "#c08a5c", -31.0, -29.0, 62.0, 5.0, corner: 2.0)
  slab(pen, "#59628f", 3.0, -46.0, 25.0, 17.0, corner: 2.5)
  disc(pen, "hsl({desk.hue} 85% 76%)", 15.5, -38.0, 2.2)
  slab(pen, "#ffffff", -29.0, -36.0, 6.0, 7.0, corner: 1.5)
}
