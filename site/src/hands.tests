import test_tabs { BoundingBox, css, role, wait }
import ./helpers/hand { Hand, mouse_on }
import ./helpers/opening { Screen, open_salon }
import ./helpers/playing { cart, click_along, point_along, rollers }

with test_tabs

// Dot's locks are 14, 10 and 14 cm long.
const full_cart: List<Text> = ["Small ×1", "Medium ×2", "Large ×3"]

test "a click on a lock takes a roller from the cart, and it's drawn where it was put" {
  tab = open_salon()
  expect cart(tab) == full_cart
  playing.choose(tab, "Medium")
  click_along(tab, 1, 10, 4.8)
  expect rollers(tab, 1) == ["Medium roller on lock B, 4 to 6 cm, 1 quarter turn clockwise"]
  expect cart(tab) == ["Small ×1", "Medium ×1", "Large ×3"]

  (hair, roller) = (tab.bounding_box(css("#lock-1")), tab.bounding_box(css(".roller")))
  expect (roller.x - hair.x).is_near(hair.width * 0.4, 1.0)
  expect roller.width.is_near(hair.width * 0.2, 1.0)
  expect hair.width.is_near(tab.bounding_box(css("#lock-0")).width * 10.0 / 14.0, 1.0)
  expect tab.texts(css("#lock-0 .ruler span")) == ["0", "5", "10", "14"]
}

test "a roller slides by the part that's held, stops at its neighbor, and then hops over it" {
  tab = open_salon()
  click_along(tab, 0, 14, 0.5)
  click_along(tab, 0, 14, 6.5)
  point_along(tab, 0, 14, 2.5)
  tab.pointer_down()
  for (cm, stretch) in [(3.5, "1 to 4"), (7.5, "3 to 6"), (9.5, "9 to 12"), (15.0, "11 to 14")] {
    point_along(tab, 0, 14, cm)
    expect rollers(tab, 0)[0] == "Large roller on lock A, {stretch} cm, 1 quarter turn clockwise"
  }

  tab.pointer_up()
  point_along(tab, 0, 14, 1.0)
  expect rollers(tab, 0)[0].contains("11 to 14") and rollers(tab, 0)[1].contains("6 to 9")
}

test "a roller dragged from the cart lands on just the lock where it's let go" {
  tab = open_salon()
  tab.hover(css(".tray", showing: "Medium"))
  tab.pointer_down()
  point_along(tab, 0, 14, 3.0)
  point_along(tab, 2, 14, 8.0)
  tab.pointer_up()
  expect rollers(tab, 0).is_empty()
  expect rollers(tab, 2) == ["Medium roller on lock C, 7 to 9 cm, 1 quarter turn clockwise"]
}

test "a roller that's dropped off the hair goes back on the cart" {
  tab = open_salon()
  tab.hover(css(".tray", showing: "Small"))
  tab.pointer_down()
  point_along(tab, 0, 14, 3.0)
  tab.point_at(css("h2"), 5.0, 5.0)
  expect tab.count(css(".carried")) == 1
  tab.pointer_up()
  expect cart(tab) == full_cart and tab.count(css(".carried")) == 0
}

test "the page says so when the cart runs out" {
  tab = open_salon()
  playing.choose(tab, "Small")
  tab.click("Add a roller to lock A")
  tab.click("Add a roller to lock B")
  expect rollers(tab, 1).is_empty()
  expect tab.is_visible("The cart has no small rollers left. Take one out of the hair.")
}

test "a touch that's interrupted leaves nothing behind, and a second finger is ignored" {
  tab = open_salon()
  tab.finger_down(css("#lock-0"), 60.0, 22.0)
  tab.finger_down(css("#lock-1"), 60.0, 22.0, finger: 2)
  expect rollers(tab, 0).size == 1 and rollers(tab, 1).is_empty()
  tab.cancel_touch()
  expect cart(tab) == full_cart
}

test "a double click in the book puts no roller in the hair that's behind it" {
  tab = open_salon()
  tab.click("Customers")
  tab.double_click(css(".appointment", showing: "Your Own Creation"))
  expect tab.texts(css("h2")) == ["Your Own Creation"] and tab.count(css(".roller")) == 0
}

test "a double press that uncovers a lock leaves it alone, and a later press doesn't" {
  set_time_limit(3m)
  is_finger = each(false, true)
  tab = open_salon()
  hand = Hand { tab, is_finger }
  var uncovered = 0
  for number in 1..=10 {
    tab.click("Customers")
    card = tab.bounding_box(css(".book li:nth-child({number}) button"))
    (x, y) = (card.x + card.width / 2.0, card.y + card.height / 2.0)
    hand.press(x, y, layer: ".book")
    wait(250ms)
    hand.press(x + 2.0, y, layer: "main")
    expect tab.count(css(".book")) == 0 and tab.count(css(".roller")) == 0

    wait(750ms)
    spot = BoundingBox { x, y, width: 1.0, height: 1.0 }
    if tab.bounding_boxes(css(".hair")).any(it => it.overlaps(spot)) {
      uncovered += 1
      hand.press(x, y, layer: "main")
      expect tab.count(css(".roller")) == 1
    }
  }

  expect uncovered > 0
}

test "a double press beside the help closes it, and leaves the lock there alone" {
  tab = open_salon()
  hair = tab.bounding_box(css("#lock-0"))
  (x, y) = (hair.x + hair.width - 40.0, hair.y + 22.0)
  tab.click("How to play")
  mouse_on(tab).press(x, y, layer: ".help")
  mouse_on(tab).press(x, y, layer: "main")
  expect tab.count(css(".help")) == 0 and tab.count(css(".roller")) == 0
}

test "a press with the right button or with Ctrl adds no roller" {
  tab = open_salon()
  tab.right_click(css("#lock-0"))
  expect rollers(tab, 0).is_empty()
  tab.key_down("ctrl")
  click_along(tab, 0, 14, 2.5)
  tab.key_up("ctrl")
  expect rollers(tab, 0).is_empty()
  wait(1s)
  click_along(tab, 0, 14, 2.5)
  expect rollers(tab, 0) == ["Large roller on lock A, 2 to 5 cm, 1 quarter turn clockwise"]
}

test "a lock that's behind the tools takes no press, but does take a roller from the cart" {
  tab = open_salon(screen: Screen { width: 360, height: 640, has_touch: false })
  (hand, hair) = (mouse_on(tab), tab.bounding_box(css("#lock-0")))
  (x, y) = (hair.x + hair.width * 6.5 / 14.0, hair.y + hair.height - 2.0)
  expect y > tab.bounding_box(css(".tools")).y
  hand.press(x, y)
  expect tab.count(css(".roller")) == 0 and tab.bounding_box(css("#lock-0")) == hair

  tray = tab.bounding_box(css(".tray", showing: "Large"))
  hand.hold(tray.x + 20.0, tray.y + 20.0)
  hand.move_to(x, y)
  hand.let_go()
  expect rollers(tab, 0) == ["Large roller on lock A, 5 to 8 cm, 1 quarter turn clockwise"]
}

test "a number that juts past a lock's tip takes a press, but not a roller from the cart" {
  tab = open_salon()
  (hand, ten) = (mouse_on(tab), tab.bounding_box(css("#lock-1 .ruler span", text: "10")))
  (x, y) = (ten.x + ten.width - 2.0, ten.y + ten.height / 2.0)
  tab.hover(css(".tray", showing: "Large"))
  tab.pointer_down()
  hand.move_to(x, y)
  hand.let_go()
  expect rollers(tab, 1).is_empty()

  hand.press(x, y)
  expect rollers(tab, 1) == ["Large roller on lock B, 7 to 10 cm, 1 quarter turn clockwise"]
}
