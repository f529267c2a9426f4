// Finding room for the tags that hang from the red rings. Everything here is in pixels, so that a
// tag can be read however far the camera pulls back.
import ../rules/curve { Point, toward }

pub const tag_width = 44.0
pub const tag_height = 20.0
pub const tag_edge = 1.5
pub const line_width = 3.0

// This is with the white on both sides of the red.
pub const ring_width = 6.5

// The least glass between a tag and another lock's ring or tag.
const tag_spacing = 3.0

// How much the mirror's frame may round off a corner.
const corner_radius = 49.0

// How far outside its ring a tag's middle may be.
const reaches = [28.0, 40.0, 56.0, 76.0]

// All that's within `radius` of a straight stretch. A ring, a line and a tag each have this shape.
data Capsule { from: Point, to: Point, radius: F64 }

fn Capsule.gap_to(self, other: Capsule) -> F64 {
  between = if @straddles(other) and other.straddles(self) {
    0.0
  } else {
    min(
      min(@distance_to(other.from), @distance_to(other.to)),
      min(other.distance_to(@from), other.distance_to(@to)),
    )
  }

  between - @radius - other.radius
}

// Whether its ends are on opposite sides of the other's middle line, if that ran on for ever.
fn Capsule.straddles(self, other: Capsule) -> Bool {
  along = other.to - other.from
  across = Point { x: -along.y, y: along.x }
  dot(@from - other.from, across) * dot(@to - other.from, across) < 0.0
}

// This is from its middle line.
fn Capsule.distance_to(self, point: Point) -> F64 {
  along = @to - @from
  if along == Point {} { return point.distance_to(@from) }
  share = (dot(point - @from, along) / dot(along, along)).clamp(0.0, 1.0)
  point.distance_to(@from + along * share)
}

fn dot(a: Point, b: Point) -> F64 { a.x * b.x + a.y * b.y }

// A way to hang a tag, whose middle is at the end of its line. A lower rank is better: one that's
// nearest to its own ring, then one with a shorter line, and then one at an hour of the clock.
data Hanging { tag: Capsule, line: Capsule, rank: (Bool, F64, Bool) }

fn Hanging.clashes_with(self, other: Hanging) -> Bool {
  @tag.gap_to(other.tag) < tag_spacing
    or @tag.gap_to(other.line) < 1.0
    or @line.gap_to(other.tag) < 1.0
    or @line.gap_to(other.line) < 1.0
}

// Where each ring's tag goes on a canvas of this size, or none if there's no room for it. Of ways
// to hang it that are equally good, it takes the one with the most `clearance`.
pub fn place_tags(
  rings: [Point],
  radius: F64,
  size: Point,
  clearance: fn(Point) -> F64,
) -> List<Point?> {
  var open = List.filled_by(rings.size, index => hangings_round(index, rings, radius, size))
  var tags = List<Point?>()
  for index in 0..rings.size {
    // Above all, a tag leaves room for as many of the later ones as it can.
    costs = open[index].map(hanging => {
      (
        open[index + 1..].count(hangings => hangings.all(it => it.clashes_with(hanging))),
        hanging.rank,
      )
    })

    least = costs.min()
    var best = List<Hanging>()
    for i, cost in costs {
      if some(cost) == least { best.push(open[index][i]) }
    }

    chosen = best.max_by(it => clearance(it.line.to))
    tags.push(chosen?.line.to)
    hanging = chosen else continue
    for later in index + 1..rings.size { open[later].retain(it => not it.clashes_with(hanging)) }
  }

  tags
}

// The ways to hang a tag so that it's in view, and it and its line are clear of the other rings.
fn hangings_round(index: Size, rings: [Point], radius: F64, size: Point) -> List<Hanging> {
  discs = rings.map(it => Capsule { from: it, to: it, radius: radius + ring_width / 2.0 })
  others = discs[..index] + discs[index + 1..]
  var hangings = List<Hanging>()
  for reach in reaches {
    for degrees in 0..360 by 10 {
      outward = toward(F64(degrees).to_radians())
      (start, middle) = (rings[index] + outward * radius, rings[index] + outward * (radius + reach))
      line = Capsule { from: start, to: middle, radius: line_width / 2.0 }
      tag = tag_at(middle)
      if not is_in_view(tag, size) { continue }
      if others.any(it => tag.gap_to(it) < tag_spacing or line.gap_to(it) <= 0.0) { continue }
      is_nearer_another = others.any(it => tag.gap_to(it) < tag.gap_to(discs[index]))
      hangings.push(Hanging { tag, line, rank: (is_nearer_another, reach, degrees % 30 != 0) })
    }
  }

  hangings
}

fn tag_at(middle: Point) -> Capsule {
  to_end = Point { x: (tag_width - tag_height) / 2.0 }
  Capsule { from: middle - to_end, to: middle + to_end, radius: (tag_height + tag_edge) / 2.0 }
}

fn is_in_view(tag: Capsule, size: Point) -> Bool {
  [tag.from, tag.to].all(end => {
    into_corner = Point {
      x: max(corner_radius - min(end.x, size.x - end.x), 0.0),
      y: max(corner_radius - min(end.y, size.y - end.y), 0.0),
    }

    into_corner.distance_to(Point {}) + tag.radius < corner_radius
  })
}
