// Paints lightning between the rods on the office's roof.
import browser
import math { pi }
import ../rules/playhead { Bolt }
import ../scene/geometry { Point, blend, scatter }
import ../scene/seating { Office, hue_of }
import ./pen { Pen, disc }

// A first message, or a second in a row from one person, strikes from the cloud.
pub fn paint_bolt(pen: Pen, office: Office, bolt: Bolt, cloud: Point, seed: Int, brightness: F64) {
  end = office.rod(office.seats[bolt.to])
  previous = bolt.from.map(person => office.rod(office.seats[person])) else end
  start = if previous == end { cloud } else { previous }
  rise = if previous == end { 0.0 } else { arch_height(start, end) }

  glow = pen.create_linear_gradient(start.x, start.y, end.x, end.y)
  glow.add_color_stop(0, "hsl({hue_of(bolt.from else bolt.to)} 100% 68% / 0.35)")
  glow.add_color_stop(1, "hsl({hue_of(bolt.to)} 100% 68% / 0.35)")
  pen.save()
  pen.global_alpha = brightness
  pen.line_join = :round
  trace_zigzag(pen, start, end, rise, seed)
  pen.stroke_style = glow
  for width in [13, 8, 5] {
    pen.line_width = width
    pen.stroke()
  }

  pen.stroke_style = "white"
  pen.line_width = 2.2
  pen.stroke()
  disc(pen, "hsl({hue_of(bolt.to)} 100% 72% / 0.45)", end.x, end.y, 15.0)
  disc(pen, "white", end.x, end.y, 7.0)
  disc(pen, "white", previous.x, previous.y, 4.0)
  pen.restore()
}

fn arch_height(start: Point, end: Point) -> F64 { min(20.0 + (end.x - start.x).abs() / 7.0, 78.0) }

fn trace_zigzag(pen: Pen, start: Point, end: Point, rise: F64, seed: Int) {
  kinks = (start.distance_to(end) / 22.0).to_int_clamped(7, 30)
  pen.begin_path()
  pen.move_to(start.x, start.y)
  for kink in 1..kinks {
    share = F64(kink) / F64(kinks)
    swerve = blend(2.0, 13.0, scatter(seed, kink)) * F64(kink % 2 * 2 - 1)
    pen.line_to(
      blend(start.x, end.x, share) + blend(-8.0, 8.0, scatter(seed + 1, kink)),
      blend(start.y, end.y, share) - rise * (share * pi).sin() + swerve,
    )
  }

  pen.line_to(end.x, end.y)
}

// Each jump leaves a faint arc behind, so a storm's arcs show who followed whom.
pub fn paint_afterglow(pen: Pen, office: Office, bolts: [Bolt]) {
  pen.line_width = 1.5
  for bolt in bolts {
    from = bolt.from else continue
    (start, end) = (office.rod(office.seats[from]), office.rod(office.seats[bolt.to]))
    if start == end { continue }
    pen.stroke_style = "hsl({hue_of(bolt.to)} 100% 85% / 0.3)"
    pen.begin_path()
    pen.move_to(start.x, start.y)
    pen.quadratic_curve_to(
      (start.x + end.x) / 2.0,
      end.y - 2.0 * arch_height(start, end),
      end.x,
      end.y,
    )
    pen.stroke()
  }
}
