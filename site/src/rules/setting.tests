import ./roller { Quarters, Place }

fn two_locks() -> Setting { Setting([10, 6], Cart { small: 1, medium: 2 }) }

fn medium(lock: Size, start: Place, quarters: Quarters) -> Roller {
  Roller { lock, start, size: :medium, winding: :clockwise, quarters }
}

test "a roller curls just the hair that's wound on it" {
  var setting = two_locks()
  setting.add(medium(1, 1, 2))
  curl = Bend.curl(:medium, :clockwise)
  expect setting.shape(1) == [:straight, curl, curl, curl, curl, :straight]
  expect setting.shape(0) == List.filled(10, Bend.straight)
}

test "rollers may touch, and may not share hair" {
  var setting = two_locks()
  setting.add(medium(0, 4, 2))
  expect setting.add(medium(0, 7, 1)) fails Refusal.in_the_way
  expect setting.add(medium(0, 3, 1)) fails Refusal.in_the_way
  expect setting.add(medium(0, 2, 4)) fails Refusal.in_the_way
  setting.add(medium(0, 8, 1))
  expect setting.change(0, medium(0, 4, 3)) fails Refusal.in_the_way
  setting.change(0, medium(0, 2, 3))
  expect setting.rollers == [medium(0, 2, 3), medium(0, 8, 1)]
}

test "a roller can't hang off the tip, or be on a lock that isn't there" {
  var setting = two_locks()
  expect setting.add(medium(1, 5, 1)) fails Refusal.past_the_tip
  expect setting.add(medium(2, 0, 1)) fails Refusal.past_the_tip
  setting.add(medium(1, 4, 1))
  expect setting.change(0, medium(1, 4, 2)) fails Refusal.past_the_tip
}

test "the locks share one cart, and a roller that comes out goes back on it" {
  var setting = two_locks()
  setting.add(medium(0, 0, 1))
  setting.add(medium(1, 0, 1))
  expect setting.add(medium(0, 5, 1)) fails Refusal.none_left(:medium)
  expect setting.change(0, Roller { ..medium(0, 0, 1), size: :jumbo }) fails Refusal.none_left(
    :jumbo
  )

  setting.change(0, Roller { ..medium(0, 0, 1), size: :small })
  expect setting.left_on_cart(:medium) == 1 and setting.left_on_cart(:small) == 0
  setting.remove(0)
  expect setting.left_on_cart(:small) == 1
}
