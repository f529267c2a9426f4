import test_tabs { BrowserTab, css, wait }
import ./helpers/opening { open_salon, read_save, write_save }
import ./helpers/playing { click_along, dry, notes, rollers, seat, set_dots_hair }
import ./rules/customers { customers }

with test_tabs

test "a style that's invented in the studio is a puzzle for the friend who opens its link" {
  tab = open_salon()
  seat(tab, "Your Own Creation")
  expect tab.is_disabled("Copy a link")
  click_along(tab, 2, 20, 5.5)
  tab.click("3 quarter turns")
  tab.press("d")
  wait(2s)
  expect notes(tab).is_empty()
  tab.click("Copy a link")
  expect (tab.copied() else "").ends_with("/?style=0836")

  friend = open_salon(address: "/?style=0836", browser: "friend")
  expect friend.texts(css("h2")) == ["A Friend's Dare"] and rollers(friend, 2).is_empty()
  click_along(friend, 2, 20, 5.5)
  friend.click("3 quarter turns")
  dry(friend)
  expect friend.is_visible("Made in 1 drying")
}

test "work on a dare is kept apart from the studio, and leaving her link forgets it" {
  tab = open_salon(address: "/?style=0836")
  tab.click("Add a roller to lock A")
  tab.reload()
  expect rollers(tab, 0).size == 1
  seat(tab, "Your Own Creation")
  tab.reload()
  expect tab.texts(css("h2")) == ["Your Own Creation"] and rollers(tab, 0).is_empty()
}

test "a damaged link says so, and seats the first customer" {
  tab = open_salon(address: "/?style=08360836")
  expect tab.has_text(css(".toast"), "That link's style is damaged.")
  expect tab.texts(css("h2")) == ["The Big Flip"]
}

// One has a large roller on C, and the other has small ones on every lock.
const simple = "0815"
const crowded = "00070087040407c40b840f44"

fn win_simple_dare() -> BrowserTab {
  tab = open_salon(address: "/?style={simple}")
  click_along(tab, 2, 20, 4.5)
  tab.click("2 quarter turns")
  dry(tab)
  tab
}

fn expect_dare_in_book(tab: BrowserTab, stars: Int) {
  tab.click("Customers")
  expect tab.texts(css(".appointment b"))[12..] == ["Your Own Creation", "A Friend's Dare"]
  expect tab.name_of(css(".book li:last-child .stars")) == "{stars} of 3 stars"
  expect tab.is_visible("0 of 27 stars")
  tab.click("Close")
}

// Seats the dare that's in the book, and tells which it is by whether lock B has to curl.
fn is_crowded_in_book(tab: BrowserTab) -> Bool {
  seat(tab, "A Friend's Dare")
  if tab.is_visible("Dry it") and tab.is_enabled("Dry it") { dry(tab) }
  notes(tab)[1] != "Just like the picture."
}

test "a dare stays in the book with its rollers and stars, and is there at the plain address" {
  set_time_limit(2m)
  tab = win_simple_dare()
  seat(tab, "The Stone-Cold Classic")
  expect_dare_in_book(tab, 3)
  tab.visit("/")
  expect tab.texts(css("h2")) == ["The Stone-Cold Classic"]

  seat(tab, "A Friend's Dare")
  tab.visit("/")
  expect tab.texts(css("h2")) == ["A Friend's Dare"] and tab.is_visible("Made in 1 drying")
  expect rollers(tab, 2) == ["Large roller on lock C, 4 to 10 cm, 2 quarter turns clockwise"]
  expect tab.is_visible("Next: Dot")
}

test "a good link replaces the book's dare, a damaged one doesn't, and an old one loses nothing" {
  set_time_limit(2m)
  tab = win_simple_dare()
  tab.visit("/?style={crowded}")
  saved = read_save(tab)
  tab.visit("/?style=zzzz")
  expect read_save(tab) == saved
  expect tab.texts(css("h2")) == ["A Friend's Dare"]
  expect_dare_in_book(tab, 0)
  expect is_crowded_in_book(tab)

  tab.visit("/?style={simple}")
  expect rollers(tab, 2).size == 1
  expect_dare_in_book(tab, 3)
  expect not is_crowded_in_book(tab)
}

test "the book has no dare until a good link is opened" {
  tab = open_salon(address: "/?style=zzzz")
  tab.click("Customers")
  expect tab.count(css(".appointment")) == 13
}

test "Next goes on to Tricky's walk-in, and never to a dare that has no stars" {
  tab = open_salon(address: "/?style={simple}")
  seat(tab, "The Big Flip")
  set_dots_hair(tab)
  dry(tab)
  everyone = customers.map(it => "\"{it.name}\":2").join(",")
  write_save(tab, `{"dare":"link 0815","stars":{` + everyone + "}}")
  tab.click("Next: Mei")
  expect tab.texts(css("h2")) == ["Tricky No. 1"]
}

test "once all nine have stars, Next after a dare seats the walk-in on Tricky's card" {
  (served, next) = each(("", "Tricky No. 1"), (`,"walk-in tricky-1":1`, "Tricky No. 2"))
  tab = win_simple_dare()
  everyone = customers.map(it => "\"{it.name}\":2").join(",")
  write_save(tab, `{"stars":{` + everyone + served + "}}")
  tab.click(css(".counter .primary"))
  expect tab.texts(css("h2")) == [next]
}

test "work on an older dare in one tab doesn't take the card from one that's opened in another" {
  older = open_salon(address: "/?style={simple}")
  _ = open_salon(address: "/?style={crowded}")
  older.click("Add a roller to lock A")
  plain = open_salon()
  expect rollers(plain, 0).size == 1
  expect is_crowded_in_book(older)
}

test "a save from before the book had a dare gives it the one that was seated, or else the newest" {
  (seated, is_crowded) = each(("link {simple}", false), ("Dot", true))
  tab = open_salon()
  cards = "\"link {simple}\":\{},\"link {crowded}\":\{},\"Dot\":\{}"
  write_save(tab, "\{\"seated\":\"{seated}\",\"cards\":\{{cards}}}")
  tab.reload()
  seat(tab, "The Sweetheart")
  expect is_crowded_in_book(tab) == is_crowded
}
