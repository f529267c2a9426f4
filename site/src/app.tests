import test_tabs { css, role }
import ./helpers/opening { open_salon }
import ./helpers/playing { cart, click_along, dry, notes, rollers, set_dots_hair, set_dots_left }

with test_tabs

test "the first customer is in the chair with her picture" {
  tab = open_salon()
  expect tab.texts(css("h2")) == ["The Big Flip"]
  expect tab.is_visible(role(:img, "Dot in the mirror, with a silhouette of The Big Flip"))
}

test "the example in README.md wins Dot's Big Flip, and the page says what it shows" {
  tab = open_salon()
  set_dots_left(tab)
  expect tab.is_visible("Lock A, 5 to 11 cm")
  playing.set_dots_top(tab)
  expect tab.is_visible("Lock B, 4 to 10 cm")
  playing.set_dots_right(tab)
  expect tab.is_visible("Lock C, 5 to 11 cm")
  dry(tab)
  expect tab.is_visible("Made in 1 drying") and tab.is_visible(role(:img, "3 of 3 stars"))
}

test "the right rollers make the style on the first drying, and are then left alone" {
  tab = open_salon()
  set_dots_hair(tab)
  expect notes(tab).is_empty()
  dry(tab)
  expect notes(tab) == List.filled(3, "Just like the picture.")
  expect tab.texts(css(".remark")) == ["Dot: “They'll see it from the next town!”"]
  expect tab.is_visible("Made in 1 drying") and tab.is_visible(role(:img, "3 of 3 stars"))

  click_along(tab, 0, 14, 1.0)
  expect rollers(tab, 0).size == 1
}

test "each lock is marked where it first strays, and not at a later mistake" {
  tab = open_salon()
  set_dots_left(tab)
  playing.choose(tab, "Small")
  click_along(tab, 2, 14, 12.5)
  playing.choose(tab, "Medium")
  click_along(tab, 2, 14, 2.5)
  dry(tab)
  expect notes(tab) == [
    "Just like the picture.",
    "At 4 cm it should start to curl. Add a medium roller, 3 quarter turns clockwise.",
    "At 2 cm it should be straight. Take that roller out.",
  ]
  expect tab.texts(css(".tally")) == ["1 of 3 locks right."]
  expect tab.is_visible("Drying 2 can earn") and tab.is_visible(role(:img, "2 of 3 stars"))
  expect tab.is_disabled("Dry it")

  (hair, pin) = (tab.bounding_box(css("#lock-1")), tab.bounding_box(css("#lock-1 .pin")))
  expect (pin.x + pin.width / 2.0 - hair.x).is_near(hair.width * 0.4, 1.0)
}

test "a correction follows the player's tries at its bend, and goes once it's out of date" {
  tab = open_salon()
  dry(tab)
  advice = "Use a medium roller, 3 quarter turns clockwise."
  click_along(tab, 1, 10, 4.5)
  expect notes(tab)[1] == "At 4 cm it curls too loosely. {advice}"
  tab.click("Small")
  expect notes(tab)[1] == "At 4 cm it curls too tightly. {advice}"
  tab.click("Counterclockwise")
  expect notes(tab)[1] == "At 4 cm it curls the wrong way. {advice}"
  tab.click("Slide toward the root")
  expect notes(tab)[1] == "Changed. Dry it again to see." and tab.count(css("#lock-1 .pin")) == 0
}

test "corrections for turns and for places say what to do, and Fix it does that" {
  tab = open_salon()
  click_along(tab, 0, 14, 7.5)
  tab.click("2 quarter turns")
  click_along(tab, 2, 14, 5.5)
  tab.click("Counterclockwise")
  tab.click("3 quarter turns")
  playing.choose(tab, "Medium")
  click_along(tab, 1, 10, 4.5)
  dry(tab)
  expect notes(tab) == [
    "At 5 cm it should start to curl. Slide the next roller to 5 cm.",
    "At 6 cm it stops curling too soon. Give the roller 3 quarter turns.",
    "At 11 cm it curls on too far. Give the roller 2 quarter turns.",
  ]

  for lock in ["A", "B", "C"] { tab.click("Fix it on lock {lock}") }
  dry(tab)
  expect tab.is_visible("Made in 2 dryings") and tab.is_visible(role(:img, "2 of 3 stars"))
}

test "Fix it takes out the roller in its way, and leaves the others alone" {
  tab = open_salon()
  playing.seat(tab, "The Loop-the-Loop")
  playing.choose(tab, "Medium")
  for cm in [9.5, 16.5, 21.5] { click_along(tab, 0, 24, cm) }
  click_along(tab, 1, 26, 9.5)
  dry(tab)
  tab.click("Fix it on lock A")
  expect rollers(tab, 0) == [
    "Medium roller on lock A, 16 to 18 cm, 1 quarter turn clockwise",
    "Medium roller on lock A, 21 to 23 cm, 1 quarter turn clockwise",
    "Large roller on lock A, 4 to 16 cm, 4 quarter turns clockwise",
  ]
  expect rollers(tab, 1) == ["Medium roller on lock B, 9 to 11 cm, 1 quarter turn clockwise"]
  expect tab.is_visible("Lock A, 4 to 16 cm") and cart(tab)[1] == "Medium ×1"
}

test "a hairdo with one roller too many is right after one Fix it" {
  tab = open_salon()
  set_dots_hair(tab)
  click_along(tab, 0, 14, 0.5)
  dry(tab)
  expect notes(tab)[0] == "At 0 cm it should be straight. Take that roller out."
  tab.click("Fix it on lock A")
  dry(tab)
  expect tab.is_visible("Made in 2 dryings")
}

test "a fix that needs a roller from an empty cart takes a wrong one, the first from the root" {
  tab = open_salon()
  for _ in 0..3 { tab.click("Add a roller to lock A") }
  dry(tab)
  tab.click("Fix it on lock C")
  expect rollers(tab, 0) == [
    "Large roller on lock A, 3 to 6 cm, 1 quarter turn clockwise",
    "Large roller on lock A, 6 to 9 cm, 1 quarter turn clockwise",
  ]
  expect rollers(tab, 2) == ["Large roller on lock C, 5 to 11 cm, 2 quarter turns counterclockwise"]
}

test "clicking and typing at random never breaks the page" {
  set_time_limit(3m)
  open_salon().run_random_steps(120)
}
