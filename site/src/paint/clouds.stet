// Paints a cloud, with the middle of its base at the origin.
import browser
import ../scene/cloud { Cloud, Puff, Tower, shoulder }
import ../scene/geometry { blend }
import ../scene/seating { hue_of }
import ./pen { Pen, add_circle }

// `grown` is how many of the storm's messages have fed the cloud, and may be a fraction.
pub fn paint_cloud(pen: Pen, cloud: Cloud, grown: F64) {
  for tower in reverse cloud.towers {
    if swelling(tower.puffs[0], grown) == 0.0 { continue }
    hue = hue_of(tower.person)

    // A copy that's a little higher shows as a lining in the speaker's color.
    pen.fill_style = "hsl({hue} 90% 78%)"
    fill_tower(pen, tower, grown, lift: 3.0)

    shade = pen.create_linear_gradient(0, -cloud.height, 0, 8)
    shade.add_color_stop(
      0,
      "hsl({hue} {blend(75.0, 45.0, cloud.fury)}% {blend(94.0, 68.0, cloud.fury)}%)",
    )
    shade.add_color_stop(1, "hsl(232 30% {blend(84.0, 20.0, cloud.fury)}%)")
    pen.fill_style = shade
    fill_tower(pen, tower, grown)
  }
}

fn swelling(puff: Puff, grown: F64) -> F64 { (grown - F64(puff.born)).clamp(0.0, 1.0) }

fn fill_tower(pen: Pen, tower: Tower, grown: F64, lift: F64 = 0.0) {
  pen.begin_path()
  var reach = 0.0
  for puff in tower.puffs {
    share = swelling(puff, grown)
    radius = puff.radius * share
    add_circle(pen, tower.x + puff.x * share, puff.y * share - lift, radius)
    reach = max(reach, puff.x.abs() * share + radius)
  }

  size = shoulder * swelling(tower.puffs[0], grown)
  for side in [-1.0, 1.0] {
    add_circle(pen, tower.x + side * reach, -size - lift, size)
    add_circle(pen, tower.x + side * max(reach - 20.0, 0.0), -size * 1.3 - lift, size * 1.3)
  }

  pen.rect(tower.x - reach, -size * 1.6 - lift, reach * 2.0, size * 1.6)
  pen.fill()
}
