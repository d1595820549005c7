// Paints the office, with a coworker at each desk and a lightning rod above each coworker.
import browser
import math { pi }
import unicode
import ../colors { ended_color, started_color }
import ../rules/playhead { Cast }
import ../scene/seating { Desk, Office, ground_height }
import ./pen { Pen, disc, slab, write }

const ink = "#232a4d"

table Mood | wall: Str | lift: F64 {
  idle     | "#f3e3c0" | -3.0
  involved | "#f3e3c0" | 0.0
  speaking | "#fffdf0" | 4.0
}

pub fn paint_office(pen: Pen, office: Office, cast: Cast) {
  walls = office.walls
  slab(pen, ink, walls.left, walls.top, walls.width, walls.height)
  slab(pen, "#39426f", walls.left - 6.0, walls.top - 5.0, walls.width + 12.0, 9.0, corner: 3.0)
  room_width = (walls.width - 16.0) / F64(office.desks.size) - 4.0
  for seat, desk in office.desks {
    is_starter = office.seats[cast.starter] == seat
    is_ender = cast.ender is some(ender) and office.seats[ender] == seat
    pen.save()
    pen.translate(desk.x, walls.bottom())
    paint_name(pen, desk, room_width)
    paint_room(pen, desk, mood_at(office, cast, seat), room_width / office.scale, office.scale)
    if sign_for(is_starter, is_ender) is some(sign) {
      paint_sign(pen, sign, room_width, -walls.height)
    }

    pen.restore()
  }
}

fn mood_at(office: Office, cast: Cast, seat: Int) -> Mood {
  if office.seats[cast.speaker] == seat { return :speaking }
  if cast.joined.any(person => office.seats[person] == seat) { :involved } else { :idle }
}

table Sign | words: Str       | short: Str | color: Str {
  started  | "started it"     | "first"    | started_color
  ended    | "ended it"       | "last"     | ended_color
  both     | "first and last" | "both"     | "#c9f58a"
}

table sign_for(is_starter: Bool, is_ender: Bool) -> Sign? {
  true  | true  => :both
  true  | false => :started
  false | true  => :ended
  false | false => none
}

// From here on, the origin is the middle of the room's floor.
fn paint_sign(pen: Pen, sign: Sign, width: F64, top: F64) {
  slab(pen, ink, -width / 2.0, top, width, 22.0, corner: 11.0)
  slab(pen, sign.color, 2.0 - width / 2.0, top + 2.0, width - 4.0, 18.0, corner: 9.0)
  words = if width < 80.0 { sign.short } else { sign.words }
  write(pen, words, ink, 0.0, top + 11.5, 11.0, room: width - 10.0)
}

fn paint_name(pen: Pen, desk: Desk, width: F64) {
  size = if width < 70.0 { 10.5 } else { 13.0 }
  name = unicode.truncate(desk.label, (width / size * 1.9).to_int_clamped(4, 20))
  write(pen, name, "hsl({desk.hue} 85% 76%)", 0.0, ground_height / 2.0, size, room: width)
}

fn paint_room(pen: Pen, desk: Desk, mood: Mood, width: F64, scale: F64) {
  pen.save()
  pen.scale(scale, scale)
  slab(pen, "#59628f", -1.5, -140.0, 3.0, 26.0)
  disc(pen, "hsl({desk.hue} 85% 66%)", 0.0, -142.0, 5.0)
  slab(pen, mood.wall, -width / 2.0, -102.0, width, 98.0)
  slab(pen, "#dfbd8c", -width / 2.0, -14.0, width, 10.0)
  if width > 90.0 { paint_plant(pen) }
  paint_coworker(pen, desk, mood)
  paint_furniture(pen, desk)

  // The light stays off until its owner is drawn into the storm.
  if mood == :idle {
    slab(pen, "rgb(30 38 88 / 0.68)", -width / 2.0, -102.0, width, 98.0)
  }

  pen.restore()
}

fn paint_coworker(pen: Pen, desk: Desk, mood: Mood) {
  head = -55.0 - mood.lift
  slab(pen, "hsl({desk.hue} 55% 44%)", -22.0, head + 11.0, 28.0, 32.0, corner: 11.0)
  disc(pen, "hsl({desk.hue} 80% 66%)", -8.0, head, 14.0)
  for eye in [-11.0, -2.0] {
    if mood == :idle {
      slab(pen, ink, eye - 2.5, head - 1.0, 5.0, 1.4)
    } else {
      disc(pen, ink, eye, head - 2.0, 1.8)
    }
  }

  if mood == :involved { slab(pen, ink, -9.0, head + 5.0, 5.0, 1.5) }
  if mood != :speaking { return }
  pen.begin_path()
  pen.arc(-6.5, head + 3.0, 5, 0, pi)
  pen.fill()
  slab(pen, "hsl({desk.hue} 60% 42%)", 8.0, -80.0, 24.0, 15.0, corner: 7.0)
  pen.fill_rect(8, -72, 7, 7)
  for dot in [14.0, 20.0, 26.0] { disc(pen, "white", dot, -72.5, 1.7) }
}

fn paint_furniture(pen: Pen, desk: Desk) {
  slab(pen, "#9a6a48", -27.0, -26.0, 54.0, 19.0, corner: 1.0)
  slab(pen, "#c08a5c", -31.0, -29.0, 62.0, 5.0, corner: 2.0)
  slab(pen, "#59628f", 3.0, -46.0, 25.0, 17.0, corner: 2.5)
  disc(pen, "hsl({desk.hue} 85% 76%)", 15.5, -38.0, 2.2)
  slab(pen, "#ffffff", -29.0, -36.0, 6.0, 7.0, corner: 1.5)
}

fn paint_plant(pen: Pen) {
  for (x, y) in [(37.0, -23.0), (43.0, -26.0), (39.0, -32.0)] { disc(pen, "#4f9d69", x, y, 5.0) }
  slab(pen, "#c2603f", 35.0, -19.0, 10.0, 12.0, corner: 2.0)
}
