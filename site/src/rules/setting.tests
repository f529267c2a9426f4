import ../helpers/shorthand { right }

fn two_locks() -> Setting { Setting([10, 6], Cart { small: 1, medium: 2 }) }

test "a roller curls just the hair that's wound on it" {
  var setting = two_locks()
  setting.add(right(1, :medium, 1, 2))
  curl = Bend.curl(:medium, :clockwise)
  expect setting.shape(1) == [:straight, curl, curl, curl, curl, :straight]
  expect setting.shape(0) == List.filled(10, Bend.straight)
}

test "rollers may touch, and may not share hair" {
  var setting = two_locks()
  setting.add(right(0, :medium, 4, 2))
  expect setting.add(right(0, :medium, 7, 1)) fails Refusal.in_the_way
  expect setting.add(right(0, :medium, 3, 1)) fails Refusal.in_the_way
  expect setting.add(right(0, :medium, 2, 4)) fails Refusal.in_the_way
  setting.add(right(0, :medium, 8, 1))
  expect setting.change(0, right(0, :medium, 4, 3)) fails Refusal.in_the_way
  setting.change(0, right(0, :medium, 2, 3))
  expect setting.rollers == [right(0, :medium, 2, 3), right(0, :medium, 8, 1)]
}

test "a roller can't hang off the tip, or be on a lock that isn't there" {
  var setting = two_locks()
  expect setting.add(right(1, :medium, 5, 1)) fails Refusal.past_the_tip
  expect setting.add(right(2, :medium, 0, 1)) fails Refusal.past_the_tip
  setting.add(right(1, :medium, 4, 1))
  expect setting.change(0, right(1, :medium, 4, 2)) fails Refusal.past_the_tip
}

test "the locks share one cart, and a roller that comes out goes back on it" {
  var setting = two_locks()
  setting.add(right(0, :medium, 0, 1))
  setting.add(right(1, :medium, 0, 1))
  expect setting.add(right(0, :medium, 5, 1)) fails Refusal.none_left(:medium)
  expect setting.change(0, right(0, :jumbo, 0, 1)) fails Refusal.none_left(:jumbo)

  setting.change(0, right(0, :small, 0, 1))
  expect setting.left_on_cart(:medium) == 1 and setting.left_on_cart(:small) == 0
  setting.remove(0)
  expect setting.left_on_cart(:small) == 1
}
