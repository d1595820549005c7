// Arranges the sky for the replay. The current storm is over the office, the last ones have blown
// off to the left, and the next ones wait on the right as wisps.
import ../rules/playhead { Spot }
import ./cloud { Cloud }
import ./geometry { Area }
import ./poses { Pose, Poses }

pub fn arrange_parade(clouds: [Cloud], spot: Spot, sky: Area) -> Poses {
  var poses = Map<Int, Pose>()
  for offset in [-2, 2, -1, 1] {
    cloud = clouds.get(spot.storm + offset) else continue
    distance = F64(offset.abs())
    poses[spot.storm + offset] = Pose {
      x: sky.center().x + F64(offset).sign() * sky.width * (0.3 + 0.08 * distance),
      y: sky.top + sky.height * (0.55 - 0.15 * distance),
      scale: cloud.scale_to_fit(sky.width * 0.15, 48.0, most: 0.6) / distance,
      grown: if offset < 0 { F64(cloud.messages) } else { 1.0 },
      opacity: 0.8 / distance,
    }
  }

  // The bottom of the sky is left clear for the lightning.
  base = sky.top + sky.height * 0.72
  poses[spot.storm] = Pose {
    x: sky.center().x,
    y: base,
    scale: clouds[spot.storm].scale_to_fit(min(sky.width * 0.9, 600.0), base - 48.0, most: 1.8),
    grown: F64(spot.step + 1),
  }

  poses
}
