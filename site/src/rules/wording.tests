import ../helpers/shorthand { a, b, left, right }
import ./curve { Root }
import ./plan { plan_for }
import ./setting { Cart }
import ./style { Style }

// What lock A's note says to do, on two locks of 20 cm.
fn advice(rollers: [Roller], pictured: [Roller]) -> Text {
  var recipe = Setting([20, 20], Cart { small: 4, medium: 2, large: 2, jumbo: 1 })
  for it in pictured { recipe.add(it) }
  style = Style(List.filled(2, Root { around: 0, heading: 0 }), recipe)
  setting = style.set_with(rollers)
  expect setting.rollers == rollers
  prescribe(plan_for(style, setting, 0) else panic("the lock is right"))
}

test "every roller in the way is named from the root on, and one that only touches isn't" {
  crowd = [
    right(a, :large, 9, 1),
    right(a, :small, 5, 1),
    right(a, :small, 12, 1),
    right(a, :small, 7, 2),
  ]
  expect advice(crowd, [right(a, :medium, 4, 4)])
    == "Take out the small roller at 5 cm, the small roller at 7 cm and the large roller at 9 cm. "
      + "Then add a medium roller, 4 quarter turns clockwise, at 4 cm on this lock."
}

test "after another roller, the one to slide, wind or swap is named too" {
  (wanted, neighbor) = ([right(a, :medium, 4, 3)], right(a, :small, 7, 1))
  first = "Take out the small roller at 7 cm. Then"
  expect advice([right(a, :medium, 0, 3), neighbor], wanted)
    == "{first} slide the medium roller at 0 cm to 4 cm."
  expect advice([right(a, :medium, 4, 1), neighbor], wanted)
    == "{first} give the medium roller at 4 cm 3 quarter turns."
  expect advice([right(a, :large, 4, 1), neighbor], wanted)
    == "{first} use a medium roller, 3 quarter turns clockwise, in place of the large roller at 4 cm."
}

test "the way is cleared before the cart is counted" {
  pictured = [right(a, :jumbo, 4, 2)]
  add = "Then add a jumbo roller, 2 quarter turns clockwise, at 4 cm on this lock."
  expect advice([left(a, :jumbo, 6, 1)], pictured) == "Take out the jumbo roller at 6 cm. {add}"
  expect advice([right(b, :jumbo, 0, 1), right(a, :small, 6, 1)], pictured)
    == "Take out the small roller at 6 cm. The cart has no jumbo rollers left, so take out the "
      + "jumbo roller at 0 cm on lock B. {add}"
}

test "a curl that's set again loses the other rollers on it, and keeps one that's in its place" {
  pictured = [right(a, :small, 2, 1), right(b, :small, 4, 4), right(b, :small, 8, 4)]
  set = [
    right(b, :medium, 3, 1),
    right(b, :small, 5, 1),
    right(b, :small, 6, 1),
    right(b, :small, 7, 1),
    right(b, :small, 8, 4),
  ]
  expect advice(set, pictured)
    == "The cart has no small rollers left, so make the curl at 4 cm on lock B with 2 small rollers. "
      + "Take out the medium roller at 3 cm on lock B, the small roller at 5 cm on lock B, the small "
      + "roller at 6 cm on lock B and the small roller at 7 cm on lock B. Add a small roller, 4 "
      + "quarter turns clockwise, at 4 cm on lock B. Then add a small roller, 1 quarter turn "
      + "clockwise, at 2 cm on this lock."
}

test "a roller to swap that has to come out of the next curl isn't named again" {
  pictured = [right(a, :medium, 2, 1), right(a, :medium, 5, 4)]
  expect advice(
    [right(a, :jumbo, 2, 1), right(a, :medium, 7, 1), right(a, :medium, 9, 2)],
    pictured,
  )
    == "The cart has no medium rollers left, so make the curl at 5 cm with one medium roller. Take "
      + "out the jumbo roller at 2 cm, the medium roller at 7 cm and the medium roller at 9 cm. Add "
      + "a medium roller, 4 quarter turns clockwise, at 5 cm. Then add a medium roller, 1 quarter "
      + "turn clockwise, at 2 cm on this lock."
}
