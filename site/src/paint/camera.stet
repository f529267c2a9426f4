// Choosing how much of the salon a canvas shows.
import ../rules/curve { Point, Pose, steps_per_cm }

const head_margin = 1.7

// This is just enough for a red ring, or for a lock's last centimeter, which never has one.
const lock_margin = 1.2

pub data Bounds { left: F64, top: F64, right: F64, bottom: F64 }

// The head and shoulders are always in view.
const bust = Bounds { left: -7.0, top: -7.0, right: 7.0, bottom: 8.0 }

pub fn bounds_around(locks: [List<Pose>]) -> Bounds { widened(bust, locks, head_margin) }

pub fn bounds_of_lock(poses: [Pose]) -> Bounds {
  root = poses[0].at
  at_root = Bounds { left: root.x, top: root.y, right: root.x, bottom: root.y }
  widened(at_root, [copy poses[..poses.size - steps_per_cm]], lock_margin)
}

fn widened(take bounds: Bounds, locks: [List<Pose>], margin: F64) -> Bounds {
  for poses in locks {
    for pose in poses {
      bounds.left = min(bounds.left, pose.at.x - margin)
      bounds.top = min(bounds.top, pose.at.y - margin)
      bounds.right = max(bounds.right, pose.at.x + margin)
      bounds.bottom = max(bounds.bottom, pose.at.y + margin)
    }
  }

  bounds
}

// The scale is in pixels to the centimeter, and the origin is the pixel at the middle of the head.
pub data Camera { scale: F64, origin: Point, size: Point }

pub fn Camera.fitting(bounds: Bounds, width: F64, height: F64) -> Camera {
  scale = min(width / (bounds.right - bounds.left), height / (bounds.bottom - bounds.top))
  middle = Point { x: bounds.left + bounds.right, y: bounds.top + bounds.bottom } / 2.0
  size = Point { x: width, y: height }
  Camera { scale, origin: size / 2.0 - middle * scale, size }
}

pub fn Camera.pixel(self, point: Point) -> Point { @origin + point * @scale }
pub fn Camera.point(self, pixel: Point) -> Point { (pixel - @origin) / @scale }
