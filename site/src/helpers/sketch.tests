// A plain model of where hair belongs in the mirror. It goes from roller to roller round whole
// circles, and shares no arithmetic with the page, which takes small steps from bend to bend.
import math { pi }
import test_tabs { BrowserTab, TestColor, css }
import ../rules/curve { Point, Root }
import ../rules/roller { Roller, RollerSize }
import ../rules/setting { Setting }

table cm_per_quarter(size: RollerSize) -> F64 {
  :small  => 1.0
  :medium => 2.0
  :large  => 3.0
  :jumbo  => 4.0
}

// A lock, with its rollers in order from the root.
pub data Sketch { root: Root, length: Int, rollers: List<Roller> }

pub fn sketch(roots: [Root], setting: Setting) -> List<Sketch> {
  List.filled_by(roots.size, lock => Sketch {
    root: roots[lock],
    length: setting.lengths[lock],
    rollers: setting.rollers.filter(it => it.lock == lock).sorted_by(it => it.start),
  })
}

// Angles are radians clockwise from straight up.
pub fn step(angle: F64, distance: F64) -> Point {
  Point { x: angle.sin() * distance, y: -angle.cos() * distance }
}

// The point that's `cm` along the lock, and `aside` to its right. It runs on straight at both ends.
pub fn Sketch.at(self, cm: F64, aside: F64 = 0.0) -> Point {
  var point = step(F64(@root.around) * pi / 180.0, 3.1)
  var heading = F64(@root.heading) * pi / 180.0, done = 0.0
  for roller in @rollers.filter(it => F64(it.start) < cm) {
    quarter = cm_per_quarter(roller.size)
    wound = min(cm - F64(roller.start), quarter * F64(roller.quarters))
    right_angle = if roller.winding == :clockwise { pi / 2.0 } else { -pi / 2.0 }
    radius = quarter * 2.0 / pi
    axle = point + step(heading, F64(roller.start) - done) + step(heading + right_angle, radius)
    heading += right_angle * wound / quarter
    point = axle - step(heading + right_angle, radius)
    done = F64(roller.start) + wound
  }

  point + step(heading, cm - done) + step(heading + pi / 2.0, aside)
}

// A point at each tenth of a centimeter.
pub fn Sketch.points(self) -> List<Point> {
  List.filled_by(@length * 10 + 1, tenths => @at(F64(tenths) / 10.0))
}

test "the sketch agrees with a lock that was worked out by hand" {
  // After 4 cm straight up from the scalp, it goes right round a circle of radius 1.273 cm.
  curl = Roller { lock: 0, start: 4, size: :medium, winding: :clockwise, quarters: 3 }
  lock = Sketch { root: Root { around: 0, heading: 0 }, length: 12, rollers: [curl] }
  for (cm, x, y) in [
    (4.0, 0.0, -7.1), (6.0, 1.273, -8.373), (8.0, 2.546, -7.1), (12.0, -0.727, -5.827),
  ] {
    expect lock.at(cm).distance_to(Point { x, y }) < 0.001
  }
}

// The mirror of an open page. `origin` is the pixel at the middle of the head.
pub data Glass { tab: BrowserTab, size: Point, origin: Point, pixels_per_cm: F64 }

// The mirror is filled by the head and shoulders and these locks, with 1.7 cm round the locks.
pub fn Glass.showing(tab: BrowserTab, locks: [Sketch]) -> Glass {
  bust = [Point { x: -5.3, y: -5.3 }, Point { x: 5.3, y: 6.3 }]
  Glass.around(tab, locks.flat_map(it => it.points()) + bust, 1.7)
}

// In a close look it's filled by the one lock, with 1.2 cm round all but its last centimeter.
pub fn Glass.close_on(tab: BrowserTab, lock: Sketch) -> Glass {
  Glass.around(tab, lock.points()[..=(lock.length - 1) * 10], 1.2)
}

fn Glass.around(tab: BrowserTab, points: [Point], margin: F64) -> Glass {
  var left = points[0].x, top = points[0].y, right = left, bottom = top
  for point in points {
    left = min(left, point.x - margin)
    top = min(top, point.y - margin)
    right = max(right, point.x + margin)
    bottom = max(bottom, point.y + margin)
  }

  box = tab.bounding_box(css("#mirror"))
  pixels_per_cm = min(box.width / (right - left), box.height / (bottom - top))
  middle = Point { x: left + right, y: top + bottom } / 2.0
  size = Point { x: box.width, y: box.height }
  Glass { tab, size, origin: size / 2.0 - middle * pixels_per_cm, pixels_per_cm }
}

pub fn Glass.pixel(self, point: Point) -> Point { @origin + point * @pixels_per_cm }

// Past the frame there's no color at all.
pub fn Glass.color(self, point: Point) -> TestColor {
  pixel = @pixel(point)
  if not (0.0 <= pixel.x < @size.x and 0.0 <= pixel.y < @size.y) { return TestColor {} }
  @tab.color_at(css("#mirror"), pixel.x, pixel.y)
}
