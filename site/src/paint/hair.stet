// Locks of hair, as a silhouette and in color.
import browser
import math { pi }
import ../rules/curve { Point, Pose, steps_per_cm }
import ../rules/customer { Looks }
import ../rules/roller { Roller }
import ./pen { Pen, circle, cream, fill, ink, line_through, stroke, write }
import ./portrait { hair_color }

const root_half_width = 0.66
const number_spacing = 1.0

// A lock narrows gently, and comes to a point in its last centimeter.
fn half_width(step: Int, last_step: Int) -> F64 {
  to_tip = F64(last_step - step) / F64(steps_per_cm)
  (root_half_width - 0.2 * F64(step) / F64(last_step)) * min(0.04 + to_tip / 1.2, 1.0).sqrt()
}

// A line along the lock. `across` runs from -1 at its left edge to 1 at its right.
fn strand(poses: [Pose], across: F64) -> List<Point> {
  List.filled_by(poses.size, step => poses[step].beside(half_width(step, poses.size - 1) * across))
}

fn outline(poses: [Pose]) -> List<Point> { strand(poses, -1.0) + strand(poses, 1.0).reversed() }

pub fn paint_silhouette(pen: Pen, poses: [Pose]) {
  line_through(pen, outline(poses))
  fill(pen, ink)
  circle(pen, poses[0].at, root_half_width)
  fill(pen, ink)
}

// Edges the stretch of the picture that a roller would curl, and leaves its middle dark.
pub fn paint_stretch(pen: Pen, poses: [Pose], roller: Roller, is_selected: Bool) {
  (first, last) = (roller.start * steps_per_cm, roller.end() * steps_per_cm)
  line_through(pen, strand(poses, -1.0)[first..=last] + strand(poses, 1.0)[first..=last].reversed())
  pen.close_path()

  // The two digits that are added to the color are its opacity.
  fill(pen, roller.size.color + if is_selected { "55" } else { "22" })
  stroke(pen, ink, if is_selected { 0.4 } else { 0.26 })
  stroke(pen, roller.size.color, if is_selected { 0.26 } else { 0.14 })
}

// A notch at each centimeter and a number at every fifth, to match the ruler on the bench. Where
// hair crosses, numbers go over notches, and one that would run into another is left as a notch.
pub fn paint_measure(pen: Pen, picture: [List<Pose>], is_bold: Bool = false) {
  var numbers = List<(Int, Point)>()
  for poses in picture {
    for cm in 1..poses.size / steps_per_cm {
      pose = poses[cm * steps_per_cm]
      if cm % 5 == 0 and numbers.all(((_, at)) => at.distance_to(pose.at) > number_spacing) {
        numbers.push((cm, pose.at))
      } else {
        paint_notch(pen, pose, is_bold)
      }
    }
  }

  for (cm, at) in numbers {
    circle(pen, at, 0.44)
    fill(pen, ink)
    write(pen, "{cm}", at, 0.62, cream)
  }
}

// A bold notch has a dark edge, which shows it up on hair of any color.
fn paint_notch(pen: Pen, pose: Pose, is_bold: Bool) {
  reach = if is_bold { 0.28 } else { 0.2 }
  line_through(pen, [pose.beside(-reach), pose.beside(reach)])
  if is_bold { stroke(pen, ink, 0.32) }
  stroke(pen, "#b99bc7", if is_bold { 0.12 } else { 0.08 })
}

// The lines that run along a lock, with how far each is from the hair's own lightness.
table Streak | across: F64 | lighter_by: Int | width: F64 {
  shine      | -0.45       | 17              | 0.17
  parting    | 0.1         | -9              | 0.06
  shade      | 0.66        | -9              | 0.26
  left_edge  | -1.0        | -30             | 0.11
  right_edge | 1.0         | -30             | 0.11
}

// This goes a centimeter at a time, so that a loop passes over the hair that came before it.
pub fn paint_lock(pen: Pen, poses: [Pose], looks: Looks) {
  root = poses[0]
  pen.begin_path()
  pen.arc(root.at.x, root.at.y, root_half_width, root.heading - 0.2, root.heading + pi + 0.2)
  fill(pen, hair_color(looks))

  (left, right) = (strand(poses, -1.0), strand(poses, 1.0))
  streaks = Streak.all.map(streak => strand(poses, streak.across))
  for cm in 0..poses.size / steps_per_cm {
    // Each piece laps over the one before, which hides the seam.
    (first, last) = (max(cm * steps_per_cm - 1, 0), (cm + 1) * steps_per_cm)
    line_through(pen, left[first..=last] + right[first..=last].reversed())
    fill(pen, hair_color(looks))
    for i, streak in Streak.all {
      line_through(pen, streaks[i][first..=last])
      stroke(pen, hair_color(looks, lighter_by: streak.lighter_by), streak.width)
    }
  }
}
