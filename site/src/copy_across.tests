// Copying a lock's rollers to the opposite lock, as it works on the page.
import test_tabs { BrowserTab, css, role, wait }
import ./helpers/everyone { bringing, picture_of }
import ./helpers/opening { Screen, open_salon, read_save }
import ./helpers/playing {
  cart, dry, notes, point_along, put_in, rollers, seat, set_dots_left, set_dots_top,
}
import ./helpers/seeing { expect_nothing_else, is_hair, is_picture }
import ./helpers/shorthand { a, b, c, d, e, left, right }
import ./helpers/sketch { Glass }
import ./rules/studio { dare_with_code }

with test_tabs

const copy_a = "Copy lock A across to lock C"
const copy_c = "Copy lock C across to lock A"
const dots_right = "Large roller on lock C, 5 to 11 cm, 2 quarter turns counterclockwise"

fn has_selection(tab: BrowserTab) -> Bool { tab.count(css(".roller[aria-pressed=true]")) > 0 }

test "a copy sets Dot's other side, and costs her no star" {
  tab = open_salon()
  expect tab.is_disabled(copy_a) and tab.is_disabled(copy_c) and tab.count(css(".copy")) == 2
  set_dots_left(tab)
  expect has_selection(tab) and tab.is_disabled(copy_c)
  tab.click(copy_a)
  expect rollers(tab, c) == [dots_right] and cart(tab)[2] == "Large ×1" and not has_selection(tab)

  set_dots_top(tab)
  expect tab.is_enabled(copy_a) and tab.is_enabled(copy_c)
  tab.click("Dry it")
  expect tab.is_disabled(copy_a) and tab.is_disabled(copy_c)
  wait(4500ms)
  expect tab.is_visible("Made in 1 drying") and tab.is_visible(role(:img, "3 of 3 stars"))
  expect tab.is_disabled(copy_a) and tab.is_disabled(copy_c)
}

test "copying twice is one step, and Undo brings back the rollers that it replaced" {
  tab = open_salon()
  set_dots_left(tab)
  put_in(tab, right(c, :small, 0, 1), 14)
  put_in(tab, right(c, :medium, 6, 2), 14)
  before = read_save(tab)
  for _ in 0..2 { tab.click(copy_a) }
  expect rollers(tab, c) == [dots_right] and cart(tab) == ["Small ×1", "Medium ×2", "Large ×1"]

  tab.click("Undo")
  expect rollers(tab, c) == [
    "Small roller on lock C, 0 to 1 cm, 1 quarter turn clockwise",
    "Medium roller on lock C, 6 to 10 cm, 2 quarter turns clockwise",
  ]
  expect cart(tab) == ["Small ×0", "Medium ×1", "Large ×2"] and read_save(tab) == before
  tab.click("Redo")
  expect rollers(tab, c) == [dots_right] and cart(tab) == ["Small ×1", "Medium ×2", "Large ×1"]
}

test "a copy of what was already set by hand adds no step, and leaves Redo alone" {
  tab = open_salon()
  playing.set_dots_right(tab)
  set_dots_left(tab)
  tab.click("Slide toward the tip")
  tab.click("Undo")
  before = read_save(tab)
  expect has_selection(tab)
  tab.click(copy_a)
  expect read_save(tab) == before and tab.is_enabled("Redo") and not has_selection(tab)
  tab.click("Undo")
  expect rollers(tab, a) == ["Large roller on lock A, 5 to 8 cm, 1 quarter turn clockwise"]
}

test "Valentina's four locks are set from two, by keyboard" {
  tab = open_salon()
  seat(tab, "The Sweetheart")
  for (from, to) in [("A", "D"), ("B", "C"), ("C", "B"), ("D", "A")] {
    expect tab.is_visible("Copy lock {from} across to lock {to}")
  }

  put_in(tab, right(a, :medium, 4, 3), 10)
  put_in(tab, left(c, :jumbo, 6, 2), 16)
  tab.press_in("Copy lock A across to lock D", "enter")
  tab.press_in("Copy lock C across to lock B", "space")
  expect rollers(tab, d)
    == ["Medium roller on lock D, 4 to 10 cm, 3 quarter turns counterclockwise"]
  expect rollers(tab, b) == ["Jumbo roller on lock B, 6 to 14 cm, 2 quarter turns clockwise"]
  expect tab.is_focused("Copy lock C across to lock B")
  dry(tab)
  expect tab.is_visible("Made in 1 drying")
}

test "a copy onto a lock that's too short is refused whole, and the page says why" {
  tab = open_salon()
  seat(tab, "The March Hare")
  put_in(tab, right(a, :medium, 0, 1), 23)
  put_in(tab, right(a, :medium, 10, 2), 23)
  put_in(tab, left(c, :small, 2, 4), 6)
  before = read_save(tab)
  tab.click(copy_a)
  expect tab.texts(css(".refusal"))
    == ["Nothing was copied. Lock C is too short for lock A's rollers."]
  expect read_save(tab) == before and tab.count(css(".roller")) == 3 and has_selection(tab)
}

test "a copy takes no roller from a third lock, and works once the cart has enough" {
  tab = open_salon()
  set_dots_left(tab)
  put_in(tab, right(a, :medium, 0, 1), 14)
  put_in(tab, right(c, :small, 0, 1), 14)
  set_dots_top(tab)
  before = read_save(tab)
  tab.click(copy_a)
  expect tab.texts(css(".refusal"))
    == ["Nothing was copied. The cart doesn't have enough medium rollers for lock C."]
  expect read_save(tab) == before and cart(tab) == ["Small ×0", "Medium ×0", "Large ×2"]

  tab.click("Take it out")
  tab.click(copy_a)
  expect rollers(tab, c)
    == [dots_right, "Medium roller on lock C, 0 to 2 cm, 1 quarter turn counterclockwise"]
  expect not tab.has_text(css(".tools"), "Nothing was copied")
}

test "a copy does nothing during a drag" {
  tab = open_salon()
  set_dots_left(tab)
  point_along(tab, a, 14, 5.5)
  tab.pointer_down()
  point_along(tab, a, 14, 2.5)
  tab.press_in(copy_a, "enter")
  expect rollers(tab, c).is_empty() and has_selection(tab)
  tab.pointer_up()
  tab.press_in(copy_a, "enter")
  expect rollers(tab, c) == ["Large roller on lock C, 2 to 8 cm, 2 quarter turns counterclockwise"]
}

test "the button's tip and How to play both name it" {
  tab = open_salon()
  tab.click("Add a roller to lock A")
  tab.hover(copy_a)
  wait(1s)
  expect tab.texts(role(:tooltip)) == ["Copy across"]
  tab.click("How to play")
  expect tab.texts(css(".help b")).has("Copy across.")
}

test "in a close look, a copy shows no curl without Peek, and the notes follow it" {
  set_time_limit(2m)
  dot = bringing("The Big Flip")
  (locks, tab) = (picture_of(dot), open_salon())
  set_dots_left(tab)
  dry(tab)
  tab.click("Close look at lock C")
  tab.click(copy_a)
  wait(3s)
  expect tab.is_visible(role(:img, "A close look at lock C of The Big Flip"))
  glass = Glass.close_on(tab, locks[c])
  past_the_curl = locks[c].at(12.5)
  expect is_picture(glass.color(past_the_curl))
  expect_nothing_else(glass, [locks[c]])
  expect notes(tab) == [
    "Just like the picture.",
    "At 4 cm it should start to curl. Add a medium roller, 3 quarter turns clockwise.",
    "Changed. Dry it again to see.",
  ]
  expect tab.is_visible("Drying 2 can earn") and tab.is_visible(role(:img, "2 of 3 stars"))

  tab.click("Undo")
  tab.click("Peek")
  wait(3s)
  expect is_picture(glass.color(past_the_curl))
  tab.click(copy_a)
  wait(3s)
  expect is_hair(glass.color(past_the_curl), dot)
}

test "in the studio, a copy shows its loop at once, and is in the link and the dare" {
  set_time_limit(2m)
  dare = dare_with_code("04270ba3") else panic("that code is damaged")
  (locks, tab) = (picture_of(dare), open_salon())
  seat(tab, "Your Own Creation")
  put_in(tab, right(b, :small, 3, 4), 18)
  tab.click("Copy lock B across to lock D")
  wait(3s)
  glass = Glass.showing(tab, locks)
  for cm in 0..18 {
    expect is_hair(glass.color(locks[d].at(F64(cm) + 0.5)), dare)
  }

  tab.click("Copy a link")
  expect (tab.copied() else "").ends_with("/?style=04270ba3")

  tab.visit("/?style=04270ba3")
  put_in(tab, left(d, :small, 3, 4), 18)
  tab.click("Copy lock D across to lock B")
  dry(tab)
  expect tab.is_visible("Made in 1 drying")
}

fn expect_yukis_copy(tab: BrowserTab) {
  expect rollers(tab, e) == [
    "Medium roller on lock E, 6 to 8 cm, 1 quarter turn counterclockwise",
    "Small roller on lock E, 11 to 12 cm, 1 quarter turn counterclockwise",
    "Large roller on lock E, 14 to 20 cm, 2 quarter turns clockwise",
  ]
  expect cart(tab) == ["Small ×6", "Medium ×0", "Large ×1", "Jumbo ×5"]
}

fn expect_nothing_covered(tab: BrowserTab) {
  buttons = tab.bounding_boxes(css(".beside button"))
  for box in tab.bounding_boxes(css(".letter, .hair, .ruler, .ruler span, .note")) {
    expect not buttons.any(it => it.overlaps(box))
  }

  expect buttons.all(it => it.width >= 24.0 and it.height >= 24.0)
  expect not tab.overflows_horizontally(css("html"))
}

test "a walk-in's copy on a phone reaches another tab, and outlasts a reload" {
  set_time_limit(2m)
  desk = open_salon(address: "/?walkin=outrageous-37")
  phone = open_salon(address: "/?walkin=outrageous-37")
  phone.resize(360, 640)
  for roller in [right(a, :medium, 6, 1), right(a, :small, 11, 1), left(a, :large, 14, 2)] {
    put_in(phone, roller, 21)
  }

  phone.click("Copy lock A across to lock E")
  expect_nothing_covered(phone)
  expect_yukis_copy(phone)
  expect_yukis_copy(desk)
  phone.reload()
  desk.reload()
  expect_yukis_copy(phone)
  expect_yukis_copy(desk)
}

test "on a phone, the buttons take nothing from the rulers, and cover no note, long or short" {
  set_time_limit(2m)

  // The longest ruler gets all the width that's left between the letter and the plus sign.
  (is_touch, width) = each((false, 250.0), (true, 240.0))
  phone = Screen { width: 360, height: 640, has_touch: is_touch }
  tab = open_salon(address: "/?walkin=outrageous-37", screen: phone)

  // With both mediums on B, the notes on A and E have to say where to get one.
  playing.choose(tab, "Medium")
  for _ in 0..2 { tab.click("Add a roller to lock B") }
  dry(tab)
  expect tab.count(css(".copy")) == 4 and tab.count(css(".note.long")) == 2
  expect_nothing_covered(tab)
  for index, cm in [21.0, 20.0, 12.0, 20.0, 21.0] {
    expect tab.bounding_box(css("#lock-{index} .ruler")).width.is_near(width * cm / 21.0, 0.1)
  }
}
