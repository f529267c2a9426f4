// The locks keep still while a roller is dragged.
import test_tabs { BoundingBox, BrowserTab, css, wait }
import ./helpers/hand { Hand, mouse_on }
import ./helpers/opening { Screen, open_salon, seating }
import ./helpers/playing { after_drying, dry, notes, point_along, rollers, scroll_to }
import ./helpers/shorthand { a, b, c, left }
import ./rules/roller { Roller }

with test_tabs

fn locks(tab: BrowserTab) -> List<BoundingBox> { tab.bounding_boxes(css(".hair")) }

test "after a drying, a roller from the cart can be dropped on a ruler's numbers" {
  set_time_limit(2m)
  (id, width, height, is_finger) =
    each(("Mrs. Pekoe", 1024, 768, false), ("Ramona", 820, 1180, true))
  moves = each(1..=4)
  tab = open_salon(screen: Screen { width, height, has_touch: is_finger }, save: seating(id))
  dry(tab)
  (hand, before) = (Hand { tab, is_finger }, locks(tab))
  five = tab.bounding_box(css("#lock-0 .ruler span", text: "5"))
  tray = tab.bounding_box(css(".tray", showing: "Jumbo"))
  hand.hold(tray.x + 20.0, tray.y + 20.0, layer: ".cart")
  for pixels in 0..=moves {
    hand.move_to(five.x + five.width / 2.0 + F64(pixels), five.y + five.height / 2.0)
    expect locks(tab) == before
  }

  hand.let_go()
  expect rollers(tab, 0) == ["Jumbo roller on lock A, 3 to 7 cm, 1 quarter turn clockwise"]
}

test "the words wait for a drag to end, and the pin and the tools don't" {
  tab = open_salon()
  dry(tab)
  said = notes(tab)
  point_along(tab, 0, 14, 0.5)
  tab.pointer_down()
  point_along(tab, 0, 14, 2.5)
  expect notes(tab) == said and tab.texts(css(".tally")) == ["0 of 3 locks right."]
  expect tab.count(css("#lock-0 .pin")) == 0 and tab.is_visible("Lock A, 2 to 5 cm")
  tab.pointer_up()
  expect notes(tab)[0] == "Changed. Dry it again to see." and tab.count(css(".tally")) == 0
}

// Drags the target along every lock that's in the window and off them all, and calls the drag off.
fn expect_still_from(tab: BrowserTab, target: Str, window_height: F64) {
  // Pointing at a target may scroll to it.
  tab.point_at(target, 5.0, 20.0)
  (hand, before) = (mouse_on(tab), locks(tab))
  tab.pointer_down()
  expect locks(tab) == before
  for lock in before.filter(it => 0.0 < it.y + 22.0 < window_height) {
    for share in [0.05, 0.5] {
      hand.move_to(lock.x + lock.width * share, lock.y + 22.0)
      expect locks(tab) == before
    }
  }

  hand.move_to(1.0, 1.0)
  expect locks(tab) == before
  tab.press("escape")
  hand.let_go()
}

test "no lock moves during any drag, whatever it does to the words and the tools" {
  set_time_limit(3m)
  (width, height) = each((360, 640), (740, 360), (820, 1180), (1024, 768))
  is_dried = each(false, true)

  // A is right and B is wrong. B has the only large roller, and a drag can take the last jumbo.
  set: List<Roller> = [
    Roller { ..Roller.fresh(0, :medium), start: 4, quarters: 3 },
    Roller.fresh(1, :large),
    Roller { ..Roller.fresh(1, :jumbo), start: 6 },
  ]
  screen = Screen { width, height, has_touch: false }
  tab = open_salon(screen: screen, save: seating("Valentina", set: set))
  if is_dried { dry(tab) }

  // The last lock comes last, when the page is at its foot and would scroll if it got shorter.
  trays = ["Large", "Jumbo"].map(it => css(".tray", showing: it))
  held = [css("#lock-0 .roller"), css("#lock-1 .roller:last-of-type"), css("#lock-3")]
  for target in trays + held {
    for has_tools in [false, true] {
      if has_tools { tab.focus(css("#lock-0 .roller")) }
      scroll_to(tab, target)
      expect_still_from(tab, target, F64(height))
    }
  }
}

test "dragging the cart's last jumbo to a lock doesn't push the lock from under the pointer" {
  tab = after_drying("Valentina", [left(a, :jumbo, 4, 1)])
  tab.resize(360, 1400)
  wait(1s)
  tab.hover(css(".tray", showing: "Jumbo"))
  tab.pointer_down()
  before = tab.bounding_box(css("#lock-2"))
  point_along(tab, c, 16, 8.0)
  expect tab.bounding_box(css("#lock-2")) == before

  tab.pointer_up()
  expect rollers(tab, c) == ["Jumbo roller on lock C, 6 to 10 cm, 1 quarter turn clockwise"]
  expect notes(tab)[b].contains("so take out the jumbo roller at 4 cm on lock A.")
}
