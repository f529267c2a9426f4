// Taps on a lock. A browser gives a finger's tap to any button that's near it, and ends the tap
// with a click on whatever is there by then.

import random
import test_tabs { BrowserTab, css, role, wait }
import ./helpers/hand { finger_on }
import ./helpers/opening { open_salon, read_save, seating, touch_screen }
import ./helpers/playing { cart, dry, rollers, scroll, scroll_to }
import ./rules/customers { customers }
import ./rules/roller { Roller }

with test_tabs

fn tap_along(tab: BrowserTab, lock: Int, length: Int, cm: F64) {
  hair = tab.bounding_box(css("#lock-{lock}"))
  finger_on(tab).press(hair.x + hair.width * cm / F64(length), hair.y + 22.0)
  wait(1s)
}

// Scrolls to a size on the cart and taps it, and then does the same for a place on a lock.
fn tap_in(tab: BrowserTab, size: Str, lock: Int, length: Int, cm: F64) {
  tab.tap(css(".tray", showing: size))
  scroll_to(tab, css("#lock-{lock}"))
  tap_along(tab, lock, length, cm)
}

fn selected(tab: BrowserTab) -> Text { tab.name_of(css(".roller[aria-pressed=true]")) }

test "a tap that adds a roller just past another selects the new one" {
  tab = open_salon(screen: touch_screen(390, 844), save: seating("Mrs. Pekoe"))
  tap_in(tab, "Small", 1, 12, 2.5)
  tap_in(tab, "Medium", 1, 12, 3.5)
  for tool in ["2 quarter turns", "Counterclockwise"] {
    tab.tap(tool)
    expect not tab.is_visible(css(".refusal:not(:empty)"))
  }

  expect rollers(tab, 1) == [
    "Small roller on lock B, 2 to 3 cm, 1 quarter turn clockwise",
    "Medium roller on lock B, 3 to 7 cm, 2 quarter turns counterclockwise",
  ]
  expect selected(tab) == rollers(tab, 1)[1]
}

test "a tap that adds a roller just before another selects the new one too" {
  large = Roller { ..Roller.fresh(0, :large), start: 12 }
  tab = open_salon(screen: touch_screen(360, 640), save: seating("Ramona", set: [large]))
  tap_in(tab, "Small", 0, 24, 11.5)
  tab.tap("Counterclockwise")
  both: List<Text> = [
    "Large roller on lock A, 12 to 15 cm, 1 quarter turn clockwise",
    "Small roller on lock A, 11 to 12 cm, 1 quarter turn counterclockwise",
  ]
  expect rollers(tab, 0) == both
  tap_along(tab, 0, 24, 13.5)
  expect rollers(tab, 0) == both and selected(tab) == both[0]
}

test "a tap on a lock's first or last centimeter presses neither its letter nor its plus sign" {
  tab = open_salon(screen: touch_screen(360, 640), save: seating("Lulu"))
  tap_in(tab, "Small", 0, 24, 0.4)
  tap_along(tab, 0, 24, 23.6)
  expect rollers(tab, 0) == [
    "Small roller on lock A, 0 to 1 cm, 1 quarter turn clockwise",
    "Small roller on lock A, 23 to 24 cm, 1 quarter turn clockwise",
  ]
  expect tab.count(css(".letter[aria-pressed=false]")) == 3
}

// On Dot's first screen the tools open over her lock B.
fn tap_b_above_the_tools(tab: BrowserTab, cm: F64, held_for: Duration) {
  hair = tab.bounding_box(css("#lock-1"))
  (x, y) = (hair.x + hair.width * cm / 10.0, hair.y + 22.0)
  expect (tab.bounding_box(css(".tools")).y - y).is_near(20.0, 5.0)
  finger_on(tab).press(x, y, held_for: held_for)
  wait(1s)
}

test "a tap that adds a roller doesn't press the size that comes up under it" {
  tab = open_salon(screen: touch_screen(390, 844), save: seating("Dot"))
  tab.tap(css(".tray", showing: "Medium"))
  tap_b_above_the_tools(tab, 4.5, each(0ms, 100ms, 2s))
  expect rollers(tab, 1) == ["Medium roller on lock B, 4 to 6 cm, 1 quarter turn clockwise"]
  expect cart(tab) == ["Small ×1", "Medium ×1", "Large ×3"]
  tab.tap("Undo")
  expect rollers(tab, 1).is_empty()
}

test "a tap that selects a roller doesn't press the winding that comes up under it" {
  tab = open_salon(
    screen: touch_screen(390, 844),
    save: seating("Dot", set: customers[0].style.make().rollers),
  )
  tap_b_above_the_tools(tab, 9.5, each(0ms, 100ms, 2s))
  expect selected(tab) == "Medium roller on lock B, 4 to 10 cm, 3 quarter turns clockwise"
  dry(tab)
  expect tab.is_visible("Made in 1 drying") and tab.is_visible(role(:img, "3 of 3 stars"))
}

test "a tap just above Fix it presses no tool, though it takes that button away" {
  flip = Roller { ..Roller.fresh(0, :large), start: 5, quarters: 2 }
  set: List<Roller> = [flip, Roller { ..Roller.fresh(0, :small), start: 13 }]
  tab = open_salon(screen: touch_screen(390, 700), save: seating("Dot", set: set))
  dry(tab)
  tab.tap(css(".tray", showing: "Medium"))
  lock = css("#lock-0")
  scroll(tab, tab.bounding_box(lock).y + 56.0, tab.bounding_box(css(".tools")).y - 30.0)
  hair = tab.bounding_box(lock)
  finger_on(tab).press(hair.x + hair.width * 12.2 / 14.0, hair.y + 56.0)
  wait(1s)
  expect not tab.is_visible("Fix it on lock A")
  expect selected(tab) == "Medium roller on lock A, 11 to 13 cm, 1 quarter turn clockwise"
  expect tab.count(css(".tools:focus-within")) == 0
}

test "a long press keeps its own roller selected, though a phone gives the next one the focus" {
  tab = open_salon(screen: touch_screen(390, 844), save: seating("Dot", set: [
    Roller.fresh(0, :small),
  ]))
  tab.finger_down(css("#lock-0"), 25.0, 22.0)
  tab.focus(rollers(tab, 0)[0])
  tab.finger_up()
  expect selected(tab) == "Large roller on lock A, 1 to 4 cm, 1 quarter turn clockwise"
}

test "a tap anywhere on a lock does just what a mouse press there does" {
  set_time_limit(5m)
  (width, height) = each((390, 844), (360, 640), (740, 360))
  is_dried = each(false, true)

  // Lulu's locks are 24, 26 and 24 cm long, so a finger is wider than a centimeter.
  set = [(0, 1), (0, 12), (1, 6), (1, 8), (1, 24), (2, 0)].map(((lock, start)) => Roller {
    ..Roller.fresh(lock, if lock == 0 { :small } else { :medium }),
    start,
  })

  (screen, save) = (touch_screen(width, height), seating("Lulu", set: set))
  finger = open_salon(screen: screen, save: save, browser: "finger")
  mouse = open_salon(screen: screen, save: save, browser: "mouse")
  for tab in [finger, mouse] { tab.set_reduced_motion(true) }
  if is_dried {
    for tab in [finger, mouse] { dry(tab) }
  }

  var draws = random.new(width + Int(is_dried))
  for _ in 0..15 {
    lock = css("#lock-{draws.below(3)}")
    hair = mouse.bounding_box(lock)
    anywhere = 1.0 + (hair.width - 2.0) * draws.float()

    // Half of the taps are on a lock's very edge, next to the buttons that are round it.
    x = [1.0, hair.width - 1.0, anywhere, anywhere][draws.below(4)]
    y = [1.0, hair.height - 1.0, 22.0, 22.0][draws.below(4)]
    above_tools = 4.0 + 40.0 * draws.float()
    for tab in [finger, mouse] {
      scroll(tab, tab.bounding_box(lock).y + y, tab.bounding_box(css(".tools")).y - above_tools)
    }

    before = read_save(mouse)
    mouse.point_at(lock, x, y)
    mouse.pointer_down()
    mouse.pointer_up()
    finger.finger_down(lock, x, y)
    wait([0ms, 80ms, 1s][draws.below(3)])
    finger.finger_up()
    wait(1s)
    expect finger.screen() == mouse.screen()

    has_changed = read_save(mouse) != before
    for tab in [finger, mouse] {
      if has_changed { tab.press("ctrl+z") }
      tab.press("escape")
    }
  }
}
