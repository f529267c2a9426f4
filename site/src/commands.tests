import test_tabs { css, wait }
import ./helpers/opening { open_salon }
import ./helpers/playing { cart, click_along, notes, point_along, rollers, seat }

with test_tabs

test "a roller can be set and dried by the keyboard alone" {
  tab = open_salon()
  tab.press_in("Add a roller to lock B", "enter")
  for key in ["s", "s", "up", "up", "up", "down", "f", "right", "right", "left"] { tab.press(key) }
  expect rollers(tab, 1) == ["Medium roller on lock B, 1 to 7 cm, 3 quarter turns counterclockwise"]

  for key in ["f", "right", "right", "right", "right", "d"] { tab.press(key) }
  wait(2s)
  expect notes(tab)[1] == "Just like the picture."

  for key in ["backspace", "delete"] {
    tab.press_in(css(".roller"), key)
    expect rollers(tab, 1).is_empty()
    tab.press("ctrl+z")
  }
}

test "a whole drag is one step for Undo, and a press that moves nothing is none" {
  tab = open_salon()
  click_along(tab, 0, 14, 0.5)
  tab.pointer_down()
  for cm in [3.5, 6.5] { point_along(tab, 0, 14, cm) }
  tab.pointer_up()
  click_along(tab, 0, 14, 7.0)

  tab.click("Undo")
  expect rollers(tab, 0)[0].contains("0 to 3")
  tab.click("Undo")
  expect rollers(tab, 0).is_empty() and tab.is_disabled("Undo")
  tab.click("Redo")
  tab.press("ctrl+shift+z")
  expect tab.is_disabled("Redo")
  tab.reload()
  expect rollers(tab, 0)[0].contains("6 to 9")
}

test "keys do nothing during a drag, except Escape, which calls it off" {
  tab = open_salon()
  click_along(tab, 0, 14, 0.5)
  tab.pointer_down()
  point_along(tab, 0, 14, 6.5)
  for key in ["backspace", "ctrl+z", "up", "s", "d"] { tab.press(key) }
  expect rollers(tab, 0) == ["Large roller on lock A, 6 to 9 cm, 1 quarter turn clockwise"]
  expect tab.is_enabled("Dry it")

  tab.press("escape")
  point_along(tab, 0, 14, 9.5)
  tab.pointer_up()
  expect rollers(tab, 0)[0].contains("0 to 3")
}

test "taking all the rollers out can be undone, but not for another customer" {
  tab = open_salon()
  tab.click("Add a roller to lock A")
  tab.click("Add a roller to lock C")
  tab.click("Take all the rollers out")
  expect cart(tab)[2] == "Large ×3"
  tab.click("Undo")
  expect cart(tab)[2] == "Large ×1"
  seat(tab, "The Sweetheart")
  expect tab.is_disabled("Undo") and tab.is_disabled("Redo")
}

test "the help lists the keys, which leave the rollers alone while it's open" {
  tab = open_salon()
  tab.click("Add a roller to lock A")
  tab.click("How to play")
  expect tab.is_visible("Wind the other way")
  tab.press("backspace")
  tab.press("escape")
  expect not tab.is_visible("Wind the other way") and rollers(tab, 0).size == 1
}

test "Undo and Redo keep the selection only while the same rollers are in" {
  selected = css(".roller[aria-pressed=true]")
  tab = open_salon()
  click_along(tab, 0, 14, 5.5)
  tab.click("2 quarter turns")
  tab.click("Undo")
  expect tab.name_of(selected) == "Large roller on lock A, 5 to 8 cm, 1 quarter turn clockwise"
  click_along(tab, 1, 10, 4.5)
  tab.click("Undo")
  expect tab.count(selected) == 0
  tab.click("Redo")
  expect rollers(tab, 1) == ["Large roller on lock B, 4 to 7 cm, 1 quarter turn clockwise"]
  expect tab.count(selected) == 0
}
