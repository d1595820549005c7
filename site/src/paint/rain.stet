// Paints the rain under a cloud. A faster storm rains harder.
import browser
import ../scene/cloud { Cloud }
import ../scene/geometry { blend, scatter }
import ../scene/poses { Pose }
import ./pen { Pen }

pub fn paint_rain(pen: Pen, cloud: Cloud, pose: Pose, ground: F64, seconds: F64, strength: F64) {
  fall = ground - pose.y
  (length, slant) = (blend(6.0, 18.0, cloud.fury), blend(0.03, 0.22, cloud.fury))
  progress = seconds * blend(0.6, 1.7, cloud.fury)
  pen.begin_path()
  for tower in cloud.towers {
    if F64(tower.puffs[0].born) >= pose.grown - 0.5 { continue }
    for drop in 0..(tower.reach * blend(0.5, 1.4, cloud.fury)).to_int_clamped(0, 100) {
      depth = (scatter(tower.person + 50, drop) + progress).floor_mod(1.0) * fall
      across = tower.x + tower.reach * blend(-0.85, 0.85, scatter(tower.person, drop))
      x = pose.x + across * pose.scale - depth * slant
      pen.move_to(x, pose.y + depth)
      pen.line_to(x + length * slant, pose.y + depth - length)
    }
  }

  pen.stroke_style = "rgb(205 228 255 / {0.5 * strength})"
  pen.line_width = 1.3
  pen.stroke()
}
