// Paints what's behind the office: the sky, the sun or the moon, and the town.
import browser
import math { pi }
import ../scene/geometry { Area, blend, scatter }
import ../scene/light { Light }
import ../scene/seating { ground_height }
import ./pen { Pen, disc, slab }

pub fn paint_sky(pen: Pen, canvas: Area, light: Light) {
  wash = pen.create_linear_gradient(0, 0, 0, canvas.height)
  wash.add_color_stop(0.1, light.zenith.css())
  wash.add_color_stop(0.95, light.horizon.css())
  pen.fill_style = wash
  pen.fill_rect(0, 0, canvas.width, canvas.height)
  for star in 0..70 {
    (x, y) = (scatter(1, star) * canvas.width, scatter(2, star) * canvas.height * 0.7)
    disc(pen, "rgb(255 255 255 / {light.stars * scatter(3, star)})", x, y, 1.1)
  }
}

// Each crosses the sky in twelve hours, the sun from seven in the morning.
pub fn paint_sun_or_moon(pen: Pen, canvas: Area, hours: F64) {
  progress = (hours - 7.0).floor_mod(12.0) / 12.0
  x = canvas.width * blend(-0.08, 1.08, progress)
  y = canvas.height * (0.5 - 0.38 * (progress * pi).sin())
  color = if 7.0 <= hours < 19.0 { "255 222 130" } else { "226 232 255" }
  for ring in 1..=3 {
    disc(pen, "rgb({color} / 0.07)", x, y, 22.0 + F64(ring * 13))
  }

  disc(pen, "rgb({color})", x, y, 22.0)
}

pub fn paint_town(pen: Pen, canvas: Area, light: Light, tallest: F64) {
  ground = canvas.height - ground_height
  for block in 0..(canvas.width / 38.0).to_int_clamped(0, 200) + 1 {
    (left, height) = (F64(block * 38 - 10), tallest * blend(0.3, 1.0, scatter(4, block)))
    slab(pen, "rgb(18 26 64 / 0.32)", left, ground - height, 46.0, height)
    pen.fill_style = "rgb(255 226 150 / {0.14 + 0.5 * light.stars})"
    for pane in 0..(height / 16.0).to_int_clamped(0, 20) * 3 {
      if scatter(block, pane) > 0.3 { continue }
      pen.fill_rect(left + F64(9 + pane % 3 * 10), ground - height + F64(8 + pane / 3 * 15), 4, 6)
    }
  }

  slab(pen, "#111833", 0.0, ground, canvas.width, ground_height)
}
