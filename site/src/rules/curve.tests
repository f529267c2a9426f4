const crown = Root { around: 0, heading: 0 }

fn tip(shape: [Bend]) -> Point {
  trace(crown, curvatures(shape))[shape.size * steps_per_cm].at
}

test "a quarter turn goes round a quarter of a circle, the way that it's wound" {
  // 2 cm is a quarter of a circle whose radius is 1.2732 cm.
  right = List.filled(2, Bend.curl(:medium, :clockwise))
  left = List.filled(2, Bend.curl(:medium, :counterclockwise))
  expect tip(right).distance_to(Point { x: 1.2732, y: -4.3732 }) < 0.001
  expect tip(left).distance_to(Point { x: -1.2732, y: -4.3732 }) < 0.001
}

test "four quarter turns come back to where they began" {
  expect tip(List.filled(16, Bend.curl(:jumbo, :clockwise))).distance_to(tip([])) < 0.001
}

test "a bend at the root swings the rest of the lock" {
  rest = List.filled(10, Bend.straight)
  expect tip([Bend.straight] + rest).distance_to(Point { y: -14.1 }) < 0.001
  expect tip([Bend.curl(:small, :clockwise)] + rest).distance_to(Point { x: 10.6366, y: -3.7366 })
    < 0.001
}

test "a lock is drawn at its own length" (shape: List<Bend>) {
  poses = trace(crown, curvatures(shape))
  var length = 0.0
  for i in 1..poses.size { length += poses[i - 1].at.distance_to(poses[i].at) }

  // The steps cut corners, by 0.3% on the smallest roller.
  expect F64(shape.size) * 0.997 <= length <= F64(shape.size) + 0.000001
}

test "two locks that begin alike lie together up to where they differ" (
  shared: List<Bend>,
  one: List<Bend>,
  other: List<Bend>,
) {
  steps = shared.size * steps_per_cm
  expect trace(crown, curvatures(shared + one))[..=steps]
    == trace(crown, curvatures(shared + other))[..=steps]
}
