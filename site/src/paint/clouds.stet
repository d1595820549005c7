// Paints a cloud. Each tower has its speaker's color, and a faster storm is darker.
import browser
import ../scene/cloud { Cloud, Puff, Tower, shoulder }
import ../scene/geometry { blend }
import ../scene/poses { Pose }
import ../scene/seating { hue_of }
import ./pen { Pen, add_circle }

pub fn paint_cloud(pen: Pen, cloud: Cloud, pose: Pose) {
  pen.save()
  pen.translate(pose.x, pose.y)
  pen.scale(pose.scale, pose.scale)
  pen.global_alpha = pose.opacity
  for tower in reverse cloud.towers { paint_tower(pen, cloud, tower, pose.grown) }
  pen.restore()
}

fn paint_tower(pen: Pen, cloud: Cloud, tower: Tower, grown: F64) {
  (hue, fury) = (hue_of(tower.person), cloud.fury)

  // A copy that's a little higher shows as a bright lining.
  pen.fill_style = "hsl({hue} 90% 76%)"
  fill_tower(pen, tower, grown, lift: 3.0)

  shade = pen.create_linear_gradient(0, -cloud.height, 0, 8)
  shade.add_color_stop(0, "hsl({hue} {blend(90.0, 65.0, fury)}% {blend(88.0, 70.0, fury)}%)")
  shade.add_color_stop(1, "hsl(236 32% {blend(86.0, 20.0, fury)}%)")
  pen.fill_style = shade
  fill_tower(pen, tower, grown)
}

fn swelling(puff: Puff, grown: F64) -> F64 { (grown - F64(puff.born)).clamp(0.0, 1.0) }

fn fill_tower(pen: Pen, tower: Tower, grown: F64, lift: F64 = 0.0) {
  pen.begin_path()
  var reach = 0.0
  for puff in tower.puffs {
    share = swelling(puff, grown)
    radius = puff.radius * share
    add_circle(pen, tower.x + puff.x * share, puff.y * share - lift, radius)
    reach = max(reach, puff.x.abs() * share + radius)
  }

  size = shoulder * swelling(tower.puffs[0], grown)
  for side in [-1.0, 1.0] {
    add_circle(pen, tower.x + side * reach, -size - lift, size)
    add_circle(pen, tower.x + side * max(reach - 20.0, 0.0), -size * 1.3 - lift, size * 1.3)
  }

  pen.rect(tower.x - reach, -size * 1.6 - lift, reach * 2.0, size * 1.6)
  pen.fill()
}
