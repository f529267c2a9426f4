import ./curve { Point, curvatures, trace }
import ./roller { RollerSize }

fn straight(length: Int) -> List<Bend> { List.filled(length, Bend.straight) }

fn clockwise(size: RollerSize, quarters: Int) -> List<Bend> {
  List.filled(size.cm_per_quarter * quarters, Bend.curl(size, :clockwise))
}

fn line_from(around: Int, heading: Int, shape: [Bend]) -> List<Spot> {
  middle_line(Root { around, heading }, shape)
}

type Shape = List<Bend> where it.size <= 24

test "the middle line is where the mirror draws the lock" (around: i8, heading: i8, shape: Shape) {
  root = Root { around: Int(around) * 5, heading: Int(heading) * 5 }
  drawn = trace(root, curvatures(shape))
  line = middle_line(root, shape)
  expect line.size == 2 * shape.size + 1
  for index, spot in line {
    point = Point { x: F64(spot.x), y: F64(spot.y) } / 1000.0
    expect point.distance_to(drawn[index * 3].at) < 0.07
  }
}

test "a lock doesn't hang free if it comes back to itself" {
  expect hangs_free(line_from(0, 0, straight(5) + clockwise(:large, 3)))
  expect not hangs_free(line_from(0, 0, straight(5) + clockwise(:large, 4)))
  expect hangs_free(line_from(0, 0, straight(5) + clockwise(:small, 2)))
  expect not hangs_free(line_from(0, 0, straight(5) + clockwise(:small, 2) + straight(1)))
}

test "nor if it reaches the head, the cape or the frame" {
  expect hangs_free(line_from(0, 0, straight(3) + clockwise(:medium, 2) + straight(2)))
  expect not hangs_free(line_from(0, 0, straight(3) + clockwise(:medium, 2) + straight(3)))
  expect hangs_free(line_from(80, 135, straight(6)))
    and not hangs_free(line_from(80, 135, straight(8)))
  expect hangs_free(line_from(0, 0, straight(9))) and not hangs_free(line_from(0, 0, straight(10)))
}

test "two locks keep apart unless they cross or come close, even at the roots" {
  upright = line_from(0, 0, straight(9))
  expect keep_apart(upright, line_from(40, 0, straight(9)))
  expect not keep_apart(upright, line_from(25, 25, straight(9)))
  expect not keep_apart(
    upright,
    line_from(-40, 0, straight(2) + clockwise(:large, 1) + straight(4)),
  )
}

test "skipping far-off hair misses none that's near" (heading: i8, shape: Shape, other: Shape) {
  line = line_from(0, Int(heading) * 5, shape)
  for spot in line_from(40, 0, other) {
    expect passes_within(line, 1800, spot) == line.any(it => it.is_within(1800, spot))
  }
}
