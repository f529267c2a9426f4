import ../helpers/shorthand { right }
import ./setting { Cart }

fn large(start: Place) -> Roller { right(0, :large, start, 1) }

// A lock of 12 cm, with rollers on 0 to 3 and on 5 to 8.
fn crowded() -> Setting {
  var setting = Setting([12], Cart { large: 4 })
  setting.add(large(0))
  setting.add(large(5))
  setting
}

fn slid_to(aim: Int) -> Int {
  var setting = crowded()
  put_near(edit setting, 0, large(0), aim)
  setting.rollers[0].start
}

test "a roller goes to the nearest place that's free" {
  expect [-9, 1, 4, 6, 9, 99].map(slid_to) == [0, 1, 2, 8, 9, 9]
}

test "a roller is refused if no gap is wide enough" {
  var setting = crowded()
  put_near(edit setting, none, large(0), 3)
  expect setting.rollers[2] == large(8)
  expect put_near(edit setting, none, large(0), 3) fails Refusal.in_the_way
}

test "a nudge hops over a neighbor, and stops at the ends" {
  expect next_start(crowded(), 0, false) is none and next_start(crowded(), 0, true) == 1
  var setting = crowded()
  setting.change(0, large(2))
  expect next_start(setting, 0, true) == 8
}

// The page adds each roller with one clockwise quarter turn, and the player then winds it.
test "any setting can be reached by placing each roller and then winding it" (
  rollers: List<Roller>,
) {
  empty = Setting([30, 17], Cart { small: 3, medium: 3, large: 2, jumbo: 1 })
  var wanted = copy empty, made = copy empty
  for roller in rollers {
    wanted.add(Roller { ..roller, lock: roller.lock % 2 }) catch _ { continue }
  }

  for index, roller in wanted.rollers {
    put_near(edit made, none, Roller { ..roller, winding: :clockwise, quarters: 1 }, roller.start)
    expect made.rollers[index].start == roller.start
    made.change(index, roller)
  }

  expect made == wanted
}
