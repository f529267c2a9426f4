import test_tabs { BrowserTab, css, role, wait }
import ./helpers/opening { open_salon }
import ./helpers/playing { cart, click_along, rollers }
import ./rules/roller { RollerSize }

with test_tabs

test "the tools change the selected roller, and no other" {
  tab = open_salon()
  click_along(tab, 0, 14, 0.5)
  click_along(tab, 0, 14, 5.5)
  for label in ["Medium", "3 quarter turns", "Counterclockwise", "Slide toward the tip"] {
    tab.click(label)
  }

  expect rollers(tab, 0) == [
    "Large roller on lock A, 0 to 3 cm, 1 quarter turn clockwise",
    "Medium roller on lock A, 6 to 12 cm, 3 quarter turns counterclockwise",
  ]
  expect tab.is_visible("Lock A, 6 to 12 cm")
  expect cart(tab) == ["Small ×1", "Medium ×1", "Large ×2"]

  click_along(tab, 0, 14, 1.0)
  tab.click("Take it out")
  expect rollers(tab, 0)
    == ["Medium roller on lock A, 6 to 12 cm, 3 quarter turns counterclockwise"]
  expect cart(tab) == ["Small ×1", "Medium ×1", "Large ×3"]
}

test "a roller can't be wound onto its neighbor or past the tip, and the page says why" {
  tab = open_salon()
  click_along(tab, 1, 10, 5.5)
  tab.click("2 quarter turns")
  expect tab.has_text(role(:alert), "There isn't enough hair for that.")

  click_along(tab, 1, 10, 0.5)
  tab.click("2 quarter turns")
  expect tab.has_text(role(:alert), "Another roller is in the way")
  expect rollers(tab, 1).all(it => it.contains("1 quarter turn"))

  tab.click("Small")
  expect not tab.has_text(css(".tools"), "Another roller is in the way")
}

test "the key for the next size doesn't blame a size that the cart never had" {
  tab = open_salon()
  playing.choose(tab, "Small")
  click_along(tab, 1, 10, 9.5)
  tab.press("s")
  expect tab.has_text(role(:alert), "There isn't enough hair for that.")
}

test "a roller that's at the root isn't told to slide toward it" {
  tab = open_salon()
  tab.click("Add a roller to lock B")
  tab.click("4 quarter turns")
  expect tab.texts(css(".refusal"))
    == ["There isn't enough hair for that. The whole lock is too short."]
}

// A size that the page says to take out of the hair has to be there.
fn expect_something_to_take_out(tab: BrowserTab) {
  for size in RollerSize.all {
    if tab.has_text(css(".tools"), "no {size.name} rollers left") {
      expect tab.count(css(".roller[aria-label^='{size.label}']")) > 0
    }
  }
}

test "a refusal's advice can be followed, for every size and place on a lock" {
  set_time_limit(3m)
  size = each(RollerSize.small, :medium, :large)
  tab = open_salon()
  playing.choose(tab, "Small")
  if size != :small { tab.click("Add a roller to lock A") }
  playing.choose(tab, size.label)
  for start in 0..=10 - size.cm_per_quarter {
    click_along(tab, 1, 10, F64(start) + 0.5)
    tab.click("4 quarter turns")
    span = 4 * size.cm_per_quarter
    expect tab.has_text(css(".tools"), "Slide the roller toward") == (span <= 10 < start + span)
    tab.press("s")
    expect_something_to_take_out(tab)
    tab.press("backspace")
  }
}

test "the arrow on a roller points the way that it's wound" {
  // A clockwise arrow has its head at the top right of the icon, which is 24 units wide.
  clockwise_head = css(".roller path[d*='M21 3']")
  tab = open_salon()
  tab.click("Add a roller to lock A")
  expect tab.count(clockwise_head) == 1
  tab.click("Counterclockwise")
  expect tab.count(clockwise_head) == 0
}

test "a button that has only an icon says what it does" {
  tab = open_salon()
  tab.click("Add a roller to lock A")
  tab.hover("Take it out")
  wait(1s)
  expect tab.texts(role(:tooltip)) == ["Take it out"]
}
