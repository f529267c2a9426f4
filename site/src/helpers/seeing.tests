// Telling what's in the mirror by its pixels: the picture, the hair, the rings and their tags.
import math { tau }
import test_tabs { TestColor }
import ../rules/curve { Point }
import ../rules/customer { Customer }
import ./reading { Lettering, read }
import ./sketch { Glass, Sketch, step }

pub const notch = TestColor { r: 185, g: 155, b: 199, a: 255 }
const red = TestColor { r: 200, g: 32, b: 47, a: 255 }
pub const numbers = Lettering { height: 0.62, half_width: 0.7, alphabet: "0123456789" }

pub fn is_picture(color: TestColor) -> Bool { color == TestColor { r: 58, g: 31, b: 71, a: 255 } }

// Hair has lighter and darker streaks, which all have its hue.
pub fn is_hair(color: TestColor, customer: Customer) -> Bool {
  (r, g, b) = (F64(color.r), F64(color.g), F64(color.b))
  hue = (1.732 * (g - b)).atan2(2.0 * r - g - b).to_degrees()
  color.a == 255
    and ((hue - F64(customer.looks.hair.0) + 180.0).floor_mod(360.0) - 180.0).abs() < 5.0
}

pub fn is_pale(color: TestColor) -> Bool { color.g > 170 }

// Expects bare glass on both sides of each lock and just past its tip, away from the customer.
pub fn expect_nothing_else(glass: Glass, locks: [Sketch]) {
  hair = locks.flat_map(it => it.points())
  for lock in locks {
    beside = [-0.9, 0.9].flat_map(
      aside => List.filled_by(lock.length, cm => lock.at(F64(cm), aside: aside))
    )
    for point in beside + [lock.at(F64(lock.length) + 0.85)] {
      is_on_customer = point.distance_to(Point {}) < 4.0 or point.y > 3.0
      if is_on_customer or hair.any(it => it.distance_to(point) < 0.8) { continue }
      expect glass.color(point).a == 0
    }
  }
}

// How much of a circle 0.9 cm round the point is red, in twelfths.
pub fn red_round(glass: Glass, center: Point) -> Int {
  List
    .filled_by(12, hour => glass.color(center + step(tau * F64(hour) / 12.0, 0.9)))
    .count(it => it == red)
}

pub data Tag { middle: Point, text: Text }

// Follows each red line that leaves a ring, and reads the tag at its end.
pub fn tags_of(glass: Glass, ring: Point) -> List<Tag> {
  var found = List<Point>()
  for degrees in 0..360 by 10 {
    pixel = step(F64(degrees).to_radians(), 1.0 / glass.pixels_per_cm)
    ray = List.filled_by(100, it => ring + pixel * (0.9 * glass.pixels_per_cm + F64(it)))

    // The line ends at the tag's white edge, which is at most 23 pixels from its middle. That's
    // sought in quarter pixels, since a reading that's off center takes the edge for a sign.
    end = ray.find_where(it => glass.color(it) != red) else continue
    if end < 4 { continue }
    beyond = List.filled_by(25 * 4, it => ray[end] + pixel * (F64(it) / 4.0))
    fits = beyond.filter(it => is_tag_at(glass, it))
    if not fits.is_empty() { found.push(fits[fits.size / 2]) }
  }

  found.map(middle => Tag { middle, text: read_tag(glass, middle) })
}

fn is_tag_at(glass: Glass, middle: Point) -> Bool {
  rim = [(-12.0, -8.0), (12.0, -8.0), (-12.0, 8.0), (12.0, 8.0), (-20.0, 0.0), (20.0, 0.0)]
  rim.all(((x, y)) => glass.color(middle + Point { x, y } / glass.pixels_per_cm) == red)
}

fn read_tag(glass: Glass, middle: Point) -> Text {
  height = 11.0 / glass.pixels_per_cm
  read(glass, middle, Lettering { height, half_width: 1.7, alphabet: "0123456789cm" }, is_pale)
}
