// Where a lock goes in the mirror. Lengths are centimeters, the middle of the head is at the
// origin, and y points down.
import math { pi }
import ./roller { Bend }

pub const scalp_radius = 3.1
pub const steps_per_cm = 6

// Where a lock leaves the scalp, and which way it points. Both are degrees clockwise from the top.
pub data Root { around: Int, heading: Int }

pub data Point { x: F64 = 0.0, y: F64 = 0.0 }
pub Point is vector

pub fn Point.distance_to(self, other: Point) -> F64 { (@x - other.x).hypot(@y - other.y) }

// The heading is in radians, clockwise from straight up.
pub data Pose { at: Point, heading: F64 }

pub fn toward(heading: F64) -> Point { Point { x: heading.sin(), y: -heading.cos() } }

pub fn Root.pose(self) -> Pose {
  Pose { at: toward(F64(@around).to_radians()) * scalp_radius, heading: F64(@heading).to_radians() }
}

// The point that's this far to the right of the hair, as you follow it from the root.
pub fn Pose.beside(self, distance: F64) -> Point { @at + toward(@heading + pi / 2.0) * distance }

// How many radians the hair turns clockwise in one centimeter.
pub fn curvature(bend: Bend) -> F64 {
  :curl(size, winding) = bend else return 0.0
  turn = pi / 2.0 / F64(size.cm_per_quarter)
  if winding == :clockwise { turn } else { -turn }
}

pub fn curvatures(shape: [Bend]) -> List<F64> { shape.map(curvature) }

// Goes along an arc by way of its chord, which is exact however tight the curl.
fn Pose.advanced(self, distance: F64, turn: F64) -> Pose {
  chord = if turn.abs() < 0.000001 { distance } else { 2.0 * distance / turn * (turn / 2.0).sin() }
  Pose { at: @at + toward(@heading + turn / 2.0) * chord, heading: @heading + turn }
}

// Poses along a lock, evenly spaced from root to tip. Each step starts from the one before, so a
// bend swings all the hair beyond it.
pub fn trace(root: Root, curvatures: [F64]) -> List<Pose> {
  step = 1.0 / F64(steps_per_cm)
  var pose = root.pose()
  var poses: List<Pose> = [pose]
  for curvature in curvatures {
    for _ in 0..steps_per_cm {
      pose = pose.advanced(step, curvature * step)
      poses.push(pose)
    }
  }

  poses
}
