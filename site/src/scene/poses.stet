// Where the clouds are, and how they drift to where they should be.
import ./cloud { Cloud }
import ./geometry { Area, Point, blend }

// `x` and `y` give the middle of the cloud's base. `grown` is how many messages have fed it.
pub data Pose { x: F64, y: F64, scale: F64, grown: F64, opacity: F64 = 1.0 }

// The pose of each storm that's in view, by the storm's index, from back to front.
pub type Poses = Map<Int, Pose>

pub fn Pose.bounds(self, cloud: Cloud) -> Area {
  (width, height) = (cloud.width * @scale, cloud.height * @scale)
  Area { left: @x - width / 2.0, top: @y - height, width, height }
}

fn Pose.toward(self, other: Pose, share: F64) -> Pose {
  Pose {
    x: blend(@x, other.x, share),
    y: blend(@y, other.y, share),
    scale: blend(@scale, other.scale, share),
    grown: blend(@grown, other.grown, min(share * 2.0, 1.0)),
    opacity: blend(@opacity, other.opacity, share),
  }
}

// Moves each cloud a share of the way to its target. New ones fade in, and unwanted ones fade out.
pub fn drift(poses: Poses, targets: Poses, share: F64) -> Poses {
  var moved = Map<Int, Pose>()
  for index, pose in poses {
    opacity = pose.opacity - share
    if not targets.has(index) and opacity > 0.0 { moved[index] = Pose { ..pose, opacity } }
  }

  for index, target in targets {
    pose = poses.get(index) else Pose { ..target, scale: target.scale / 2.0, opacity: 0.0 }
    moved[index] = pose.toward(target, share)
  }

  moved
}

// The storm whose cloud is at a point, give or take a fingertip. Of several, it's the nearest.
pub fn storm_at(poses: Poses, clouds: [Cloud], point: Point) -> Int? {
  areas = poses.map((index, pose) => (index, pose.bounds(clouds[index])))
  touched = areas.filter(((_, area)) => area.is_within(10.0, point))
  (nearest, _) = try touched.min_by(((_, area)) => area.center().distance_to(point))
  nearest
}
