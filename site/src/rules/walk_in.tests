import ./ids { id_of_walk_in, walk_in_with_id }

test "every walk-in comes back from her code, and from her id" {
  for level in Level.all {
    for number in 1..=999 {
      walk_in = WalkIn { level, number }
      expect WalkIn.from_code(walk_in.code()) == some(walk_in)
      expect walk_in_with_id(id_of_walk_in(walk_in)) == some(walk_in)
    }
  }
}

test "any other spelling is refused, and so is a number that's out of range" {
  code = each(
    "",
    "easy",
    "easy-",
    "-7",
    "easy-0",
    "easy-1000",
    "easy-07",
    "Easy-7",
    "hard-7",
    "easy-+7",
    "easy--7",
    "easy-7 ",
    " easy-7",
    "easy-7.0",
    "easy-7-7",
    "easy-٧",
    "easy-99999999999999999999",
  )
  expect WalkIn.from_code(code) is none
}
