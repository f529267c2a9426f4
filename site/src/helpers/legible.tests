// What it takes for the mirror's marks to be read rightly. It tries point after point, in pixels,
// and shares no arithmetic with the page.
import ../rules/curve { Point }

pub data Seen { ring: Point, tag: Point? }

// A tag is 44 by 20 with round ends, and has a white edge.
fn is_on_tag(point: Point, tag: Point) -> Bool {
  max((point.x - tag.x).abs() - 12.0, 0.0).hypot(point.y - tag.y) < 10.75
}

fn edge_of(tag: Point) -> List<Point> {
  List.filled_by(13, i => F64(i * 15).to_radians()).flat_map(angle => {
    (round, straight) = (Point { x: angle.sin(), y: angle.cos() } * 10.75, 12.0 * angle.cos())
    end = round + Point { x: 12.0 }
    [
      tag + end,
      tag - end,
      tag + Point { x: straight, y: 10.75 },
      tag - Point { x: straight, y: 10.75 },
    ]
  })
}

fn line_of(ring: Point, tag: Point, radius: F64) -> List<Point> {
  length = ring.distance_to(tag)
  List.filled_by(
    (length - radius).to_int_clamped(),
    i => ring + (tag - ring) * ((radius + F64(i)) / length),
  )
}

// The frame rounds off the canvas's top corners by up to 49 pixels.
fn is_in_view(point: Point, size: Point) -> Bool {
  from_side = min(point.x, size.x - point.x)
  from_side >= 0.0
    and 0.0 <= point.y <= size.y
    and max(49.0 - from_side, 0.0).hypot(max(49.0 - point.y, 0.0)) <= 49.0
}

// Each tag is whole and clear of every ring and every other tag. Its line, which is 3 pixels wide,
// crosses no other ring, tag or line.
pub fn expect_legible(marks: [Seen], radius: F64, size: Point) {
  for index, mark in marks {
    tag = mark.tag else continue
    (edge, line) = (edge_of(tag), line_of(mark.ring, tag, radius))
    expect edge.all(it => is_in_view(it, size))
    for other_index, other in marks {
      expect not is_on_tag(other.ring, tag)
      expect edge.all(it => it.distance_to(other.ring) > radius + 3.25)
      if other_index == index { continue }
      expect line.all(it => it.distance_to(other.ring) > radius + 3.25)
      other_tag = other.tag else continue
      other_line = line_of(other.ring, other_tag, radius)
      expect not (edge + line).any(it => is_on_tag(it, other_tag))
      expect line.all(it => other_line.all(that => it.distance_to(that) > 3.0))
    }
  }
}
