// Where the marks go. Finding room for their tags is done in pixels.
import ../rules/curve { Point, scalp_radius, steps_per_cm, toward }
import ./camera { Camera }
import ./marks { Mark, line_width, ring_radius_cm, ring_width, tag_edge, tag_height, tag_width }
import ./scene { Scene }

// The least glass between a tag and another lock's ring or tag.
const tag_spacing = 3.0

// How much the mirror's frame may round off a corner of the canvas. It's the frame's largest
// radius, less its border and the canvas's inset, all three from views/mirror.css.
const corner_radius = 72.0 - 20.0 - 3.0

// How far outside its ring a tag's middle may be.
const reaches = [28.0, 40.0, 56.0, 76.0]

pub fn marks_of(scene: Scene, camera: Camera) -> List<Mark> {
  var marks = List<Mark>()
  for index, lock in scene.locks {
    if not scene.shows(index) { continue }
    place = lock.stray else continue
    marks.push(Mark { place, ring_cm: scene.picture[index][place * steps_per_cm].at })
  }

  hair = scene.traces().flat_map(poses => poses.map(it => it.at))
  (rings, radius) = (marks.map(it => camera.pixel(it.ring_cm)), ring_radius_cm * camera.scale)
  tags = place_tags(rings, radius, camera.size, tag => room_round(camera.point(tag), hair))
  for index, tag in tags { marks[index].tag = tag }
  marks
}

// How far a point is from the head and all the hair. Like them, it's in centimeters.
fn room_round(point: Point, hair: [Point]) -> F64 {
  var least = point.distance_to(Point {}) - scalp_radius
  for other in hair { least = min(least, point.distance_to(other)) }
  least
}

// All that's within `radius` of a straight stretch. A ring, a line and a tag each have this shape.
data Capsule { from: Point, to: Point, radius: F64 }

fn Capsule.gap_to(self, other: Capsule) -> F64 {
  between = if @straddles(other) and other.straddles(self) {
    0.0
  } else {
    min(
      min(@distance_to(other.from), @distance_to(other.to)),
      min(other.distance_to(@from), other.distance_to(@to)),
    )
  }

  between - @radius - other.radius
}

// Whether its ends are on opposite sides of the other's middle line, if that ran on for ever.
fn Capsule.straddles(self, other: Capsule) -> Bool {
  along = other.to - other.from
  across = Point { x: -along.y, y: along.x }
  dot(@from - other.from, across) * dot(@to - other.from, across) < 0.0
}

// This is from its middle line.
fn Capsule.distance_to(self, point: Point) -> F64 {
  along = @to - @from
  if along == Point {} { return point.distance_to(@from) }
  share = (dot(point - @from, along) / dot(along, along)).clamp(0.0, 1.0)
  point.distance_to(@from + along * share)
}

fn dot(a: Point, b: Point) -> F64 { a.x * b.x + a.y * b.y }

// A way to hang a tag, whose middle is at the end of its line. A lower rank is better: one that's
// nearest to its own ring, then one with a shorter line, and then one at an hour of the clock.
data Hanging { tag: Capsule, line: Capsule, rank: (Bool, F64, Bool) }

fn Hanging.clashes_with(self, other: Hanging) -> Bool {
  @tag.gap_to(other.tag) < tag_spacing
    or @tag.gap_to(other.line) < 1.0
    or @line.gap_to(other.tag) < 1.0
    or @line.gap_to(other.line) < 1.0
}

// Where each ring's tag goes on a canvas of this size, or none if there's no room for it. Of ways
// to hang it that are equally good, it takes the one with the most `clearance`.
fn place_tags(
  rings: [Point],
  radius: F64,
  size: Point,
  clearance: fn(Point) -> F64,
) -> List<Point?> {
  var open = List.filled_by(rings.size, index => hangings_round(index, rings, radius, size))
  var tags = List<Point?>()
  for index in 0..rings.size {
    // Above all, a tag leaves room for as many of the later ones as it can.
    costs = open[index].map(hanging => {
      (
        open[index + 1..].count(hangings => hangings.all(it => it.clashes_with(hanging))),
        hanging.rank,
      )
    })

    least = costs.min()
    var best = List<Hanging>()
    for i, cost in costs {
      if some(cost) == least { best.push(open[index][i]) }
    }

    chosen = best.max_by(it => clearance(it.line.to))
    tags.push(chosen?.line.to)
    hanging = chosen else continue
    for later in index + 1..rings.size { open[later].retain(it => not it.clashes_with(hanging)) }
  }

  tags
}

// The ways to hang a tag so that it's in view, and it and its line are clear of the other rings.
fn hangings_round(index: Size, rings: [Point], radius: F64, size: Point) -> List<Hanging> {
  discs = rings.map(it => Capsule { from: it, to: it, radius: radius + ring_width / 2.0 })
  others = discs[..index] + discs[index + 1..]
  var hangings = List<Hanging>()
  for reach in reaches {
    for degrees in 0..360 by 10 {
      outward = toward(F64(degrees).to_radians())
      (start, middle) = (rings[index] + outward * radius, rings[index] + outward * (radius + reach))
      line = Capsule { from: start, to: middle, radius: line_width / 2.0 }
      tag = tag_at(middle)
      if not is_in_view(tag, size) { continue }
      if others.any(it => tag.gap_to(it) < tag_spacing or line.gap_to(it) <= 0.0) { continue }
      is_nearer_another = others.any(it => tag.gap_to(it) < tag.gap_to(discs[index]))
      hangings.push(Hanging { tag, line, rank: (is_nearer_another, reach, degrees % 30 != 0) })
    }
  }

  hangings
}

fn tag_at(middle: Point) -> Capsule {
  to_end = Point { x: (tag_width - tag_height) / 2.0 }
  Capsule { from: middle - to_end, to: middle + to_end, radius: (tag_height + tag_edge) / 2.0 }
}

fn is_in_view(tag: Capsule, size: Point) -> Bool {
  [tag.from, tag.to].all(end => {
    into_corner = Point {
      x: max(corner_radius - min(end.x, size.x - end.x), 0.0),
      y: max(corner_radius - min(end.y, size.y - end.y), 0.0),
    }

    into_corner.distance_to(Point {}) + tag.radius < corner_radius
  })
}
