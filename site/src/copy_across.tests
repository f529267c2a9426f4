// Copying a lock's rollers to the opposite lock, as it works on the page.
import test_tabs { BrowserTab, css, role, wait }
import ./playing {
  cart, dry, open_salon, point_along, put_in, rollers, seat, set_dots_left, set_dots_top,
}
import ./rules/roller { Place, Quarters, Roller, RollerSize }

with test_tabs

const a = 0
const b = 1
const c = 2
const d = 3

const copy_a = "Copy lock A across to lock C"
const copy_c = "Copy lock C across to lock A"
const dots_right = "Large roller on lock C, 5 to 11 cm, 2 quarter turns counterclockwise"

fn right(lock: Size, size: RollerSize, start: Place, quarters: Quarters) -> Roller {
  Roller { lock, start, size, winding: :clockwise, quarters }
}

fn left(lock: Size, size: RollerSize, start: Place, quarters: Quarters) -> Roller {
  Roller { lock, start, size, winding: :counterclockwise, quarters }
}

fn has_selection(tab: BrowserTab) -> Bool { tab.count(css(".roller[aria-pressed=true]")) > 0 }
fn saved(tab: BrowserTab) -> Text? { tab.stored(:local, "set-the-curls") }

test "a copy sets Dot's other side, and costs her no star" {
  tab = open_salon()
  expect tab.is_disabled(copy_a) and tab.is_disabled(copy_c) and tab.count(css(".copy")) == 2
  set_dots_left(tab)
  expect has_selection(tab) and tab.is_disabled(copy_c)
  tab.click(copy_a)
  expect rollers(tab, c) == [dots_right] and cart(tab)[2] == "Large ×1" and not has_selection(tab)

  set_dots_top(tab)
  expect tab.is_enabled(copy_a) and tab.is_enabled(copy_c)
  tab.click("Dry it")
  expect tab.is_disabled(copy_a) and tab.is_disabled(copy_c)
  wait(4500ms)
  expect tab.is_visible("Made in 1 drying") and tab.is_visible(role(:img, "3 of 3 stars"))
  expect tab.is_disabled(copy_a) and tab.is_disabled(copy_c)
}

test "copying twice is one step, and Undo brings back the rollers that it replaced" {
  tab = open_salon()
  set_dots_left(tab)
  put_in(tab, right(c, :small, 0, 1), 14)
  put_in(tab, right(c, :medium, 6, 2), 14)
  before = saved(tab)
  for _ in 0..2 { tab.click(copy_a) }
  expect rollers(tab, c) == [dots_right] and cart(tab) == ["Small ×1", "Medium ×2", "Large ×1"]

  tab.click("Undo")
  expect rollers(tab, c) == [
    "Small roller on lock C, 0 to 1 cm, 1 quarter turn clockwise",
    "Medium roller on lock C, 6 to 10 cm, 2 quarter turns clockwise",
  ]
  expect cart(tab) == ["Small ×0", "Medium ×1", "Large ×2"] and saved(tab) == before
  tab.click("Redo")
  expect rollers(tab, c) == [dots_right] and cart(tab) == ["Small ×1", "Medium ×2", "Large ×1"]
}

test "a copy of what was already set by hand adds no step, and leaves Redo alone" {
  tab = open_salon()
  playing.set_dots_right(tab)
  set_dots_left(tab)
  tab.click("Slide toward the tip")
  tab.click("Undo")
  before = saved(tab)
  expect has_selection(tab)
  tab.click(copy_a)
  expect saved(tab) == before and tab.is_enabled("Redo") and not has_selection(tab)
  tab.click("Undo")
  expect rollers(tab, a) == ["Large roller on lock A, 5 to 8 cm, 1 quarter turn clockwise"]
}

test "Valentina's four locks are set from two, by keyboard" {
  tab = open_salon()
  seat(tab, "The Sweetheart")
  for (from, to) in [("A", "D"), ("B", "C"), ("C", "B"), ("D", "A")] {
    expect tab.is_visible("Copy lock {from} across to lock {to}")
  }

  put_in(tab, right(a, :medium, 4, 3), 10)
  put_in(tab, left(c, :jumbo, 6, 2), 16)
  tab.press_in("Copy lock A across to lock D", "enter")
  tab.press_in("Copy lock C across to lock B", "space")
  expect rollers(tab, d)
    == ["Medium roller on lock D, 4 to 10 cm, 3 quarter turns counterclockwise"]
  expect rollers(tab, b) == ["Jumbo roller on lock B, 6 to 14 cm, 2 quarter turns clockwise"]
  expect tab.is_focused("Copy lock C across to lock B")
  dry(tab)
  expect tab.is_visible("Made in 1 drying")
}

test "a copy onto a lock that's too short is refused whole, and the page says why" {
  tab = open_salon()
  seat(tab, "The March Hare")
  put_in(tab, right(a, :medium, 0, 1), 23)
  put_in(tab, right(a, :medium, 10, 2), 23)
  put_in(tab, left(c, :small, 2, 4), 6)
  before = saved(tab)
  tab.click(copy_a)
  expect tab.texts(css(".refusal"))
    == ["Nothing was copied. Lock C is too short for lock A's rollers."]
  expect saved(tab) == before and tab.count(css(".roller")) == 3 and has_selection(tab)
}

test "a copy takes no roller from a third lock, and works once the cart has enough" {
  tab = open_salon()
  set_dots_left(tab)
  put_in(tab, right(a, :medium, 0, 1), 14)
  put_in(tab, right(c, :small, 0, 1), 14)
  set_dots_top(tab)
  before = saved(tab)
  tab.click(copy_a)
  expect tab.texts(css(".refusal"))
    == ["Nothing was copied. The cart doesn't have enough medium rollers for lock C."]
  expect saved(tab) == before and cart(tab) == ["Small ×0", "Medium ×0", "Large ×2"]

  tab.click("Take it out")
  tab.click(copy_a)
  expect rollers(tab, c)
    == [dots_right, "Medium roller on lock C, 0 to 2 cm, 1 quarter turn counterclockwise"]
  expect not tab.has_text(css(".tools"), "Nothing was copied")
}

test "a copy does nothing during a drag" {
  tab = open_salon()
  set_dots_left(tab)
  point_along(tab, a, 14, 5.5)
  tab.pointer_down()
  point_along(tab, a, 14, 2.5)
  tab.press_in(copy_a, "enter")
  expect rollers(tab, c).is_empty() and has_selection(tab)
  tab.pointer_up()
  tab.press_in(copy_a, "enter")
  expect rollers(tab, c) == ["Large roller on lock C, 2 to 8 cm, 2 quarter turns counterclockwise"]
}

test "the button's tip and How to play both name it" {
  tab = open_salon()
  tab.click("Add a roller to lock A")
  tab.hover(copy_a)
  wait(1s)
  expect tab.texts(role(:tooltip)) == ["Copy across"]
  tab.click("How to play")
  expect tab.texts(css(".help b")).has("Copy across.")
}
