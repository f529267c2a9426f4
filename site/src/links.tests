import test_tabs { css, open_tab, wait }
import ./playing { click_along, dry, notes, open_salon, rollers, seat }

with test_tabs

test "a style that's invented in the studio is a puzzle for the friend who opens its link" {
  tab = open_salon()
  seat(tab, "Your Own Creation")
  expect tab.is_disabled("Copy a link")
  click_along(tab, 2, 20, 5.5)
  tab.click("3 quarter turns")
  tab.press("d")
  wait(2s)
  expect notes(tab).is_empty()
  tab.click("Copy a link")
  expect (tab.copied() else "").ends_with("/?style=0836")

  friend = open_tab("/?style=0836", browser: "friend")
  friend.set_frame_rate(4)
  expect friend.texts(css("h2")) == ["A Friend's Dare"] and rollers(friend, 2).is_empty()
  click_along(friend, 2, 20, 5.5)
  friend.click("3 quarter turns")
  dry(friend)
  expect friend.is_visible("Made in 1 drying")
}

test "work on a link is kept apart from the studio, and leaving the link forgets it" {
  tab = open_salon(address: "/?style=0836")
  tab.click("Add a roller to lock A")
  tab.reload()
  expect rollers(tab, 0).size == 1
  seat(tab, "Your Own Creation")
  tab.reload()
  expect tab.texts(css("h2")) == ["Your Own Creation"] and rollers(tab, 0).is_empty()
}

test "a damaged link says so, and seats the first customer" {
  tab = open_salon(address: "/?style=08360836")
  expect tab.has_text(css(".toast"), "That link's style is damaged.")
  expect tab.texts(css("h2")) == ["The Big Flip"]
}
