import ./curve { Root }
import ./plan { plan_for }
import ./roller { Place, Quarters, RollerSize }
import ./setting { Cart }
import ./style { Style }

fn roller(size: RollerSize, start: Place, quarters: Quarters, lock: Size = 0) -> Roller {
  Roller { lock, start, size, winding: :clockwise, quarters }
}

// What lock A's note says to do, on two locks of 20 cm.
fn advice(rollers: [Roller], pictured: [Roller]) -> Text {
  var recipe = Setting([20, 20], Cart { small: 4, medium: 2, large: 2, jumbo: 1 })
  for it in pictured { recipe.add(it) }
  style = Style(List.filled(2, Root { around: 0, heading: 0 }), recipe)
  setting = style.set_with(rollers)
  expect setting.rollers == rollers
  prescribe(plan_for(style, setting, 0) else panic("the lock is right"))
}

test "every roller in the way is named from the root on, and one that only touches isn't" {
  crowd = [roller(:large, 9, 1), roller(:small, 5, 1), roller(:small, 12, 1), roller(:small, 7, 2)]
  expect advice(crowd, [roller(:medium, 4, 4)])
    == "Take out the small roller at 5 cm, the small roller at 7 cm and the large roller at 9 cm. "
      + "Then add a medium roller, 4 quarter turns clockwise, at 4 cm on this lock."
}

test "after another roller, the one to slide, wind or swap is named too" {
  (wanted, neighbor) = ([roller(:medium, 4, 3)], roller(:small, 7, 1))
  first = "Take out the small roller at 7 cm. Then"
  expect advice([roller(:medium, 0, 3), neighbor], wanted)
    == "{first} slide the medium roller at 0 cm to 4 cm."
  expect advice([roller(:medium, 4, 1), neighbor], wanted)
    == "{first} give the medium roller at 4 cm 3 quarter turns."
  expect advice([roller(:large, 4, 1), neighbor], wanted)
    == "{first} use a medium roller, 3 quarter turns clockwise, in place of the large roller at 4 cm."
}

test "the way is cleared before the cart is counted" {
  pictured = [roller(:jumbo, 4, 2)]
  add = "Then add a jumbo roller, 2 quarter turns clockwise, at 4 cm on this lock."
  expect advice([Roller { ..roller(:jumbo, 6, 1), winding: :counterclockwise }], pictured)
    == "Take out the jumbo roller at 6 cm. {add}"
  expect advice([roller(:jumbo, 0, 1, lock: 1), roller(:small, 6, 1)], pictured)
    == "Take out the small roller at 6 cm. The cart has no jumbo rollers left, so take out the "
      + "jumbo roller at 0 cm on lock B. {add}"
}

test "a curl that's set again loses the other rollers on it, and keeps one that's in its place" {
  pictured = [roller(:small, 2, 1), roller(:small, 4, 4, lock: 1), roller(:small, 8, 4, lock: 1)]
  set = [
    roller(:medium, 3, 1, lock: 1),
    roller(:small, 5, 1, lock: 1),
    roller(:small, 6, 1, lock: 1),
    roller(:small, 7, 1, lock: 1),
    roller(:small, 8, 4, lock: 1),
  ]
  expect advice(set, pictured)
    == "The cart has no small rollers left, so make the curl at 4 cm on lock B with 2 small rollers. "
      + "Take out the medium roller at 3 cm on lock B, the small roller at 5 cm on lock B, the small "
      + "roller at 6 cm on lock B and the small roller at 7 cm on lock B. Add a small roller, 4 "
      + "quarter turns clockwise, at 4 cm on lock B. Then add a small roller, 1 quarter turn "
      + "clockwise, at 2 cm on this lock."
}

test "a roller to swap that has to come out of the next curl isn't named again" {
  pictured = [roller(:medium, 2, 1), roller(:medium, 5, 4)]
  expect advice([roller(:jumbo, 2, 1), roller(:medium, 7, 1), roller(:medium, 9, 2)], pictured)
    == "The cart has no medium rollers left, so make the curl at 5 cm with one medium roller. Take "
      + "out the jumbo roller at 2 cm, the medium roller at 7 cm and the medium roller at 9 cm. Add "
      + "a medium roller, 4 quarter turns clockwise, at 5 cm. Then add a medium roller, 1 quarter "
      + "turn clockwise, at 2 cm on this lock."
}
