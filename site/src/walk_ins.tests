// Walk-ins on the page: their links, their cards in the book and their runs.
import test_tabs { BrowserTab, css, role }
import ./helpers/opening { open_salon, read_save, write_save }
import ./helpers/playing { cart, dry, put_in, rollers, seat }
import ./rules/inventing { invent }
import ./rules/walk_in { Level, WalkIn }
import ./rules/wording { describe }

with test_tabs

fn seated(tab: BrowserTab) -> Text { tab.texts(css(".speech h2"))[0] }

// Sets the seated walk-in's hair on the fewest rollers.
fn set_hair(tab: BrowserTab, level: Level, number: Int) {
  expect seated(tab) == "{level.label} No. {number}"
  made = invent(WalkIn { level, number }).make()
  for roller in made.rollers { put_in(tab, roller, made.lengths[roller.lock]) }
}

fn win(tab: BrowserTab, level: Level, number: Int) {
  set_hair(tab, level, number)
  dry(tab)
  expect tab.is_visible("Set it again")
}

test "Easy No. 1 has three locks, and making her empties the cart" {
  set_time_limit(2m)
  tab = open_salon(address: "/?walkin=easy-1")
  expect tab.count(css(".lock")) == 3
  win(tab, :easy, 1)
  expect tab.is_visible(role(:img, "3 of 3 stars"))
  expect not cart(tab).is_empty() and cart(tab).all(it => it.ends_with("×0"))
  expect tab.is_enabled("Copy a link")
}

test "a walk-in offers her link, which gives another browser the same locks and cart" {
  tab = open_salon(address: "/?walkin=tricky-12")
  tab.click("Copy a link")
  expect (tab.copied() else "").ends_with("/?walkin=tricky-12")
  friend = open_salon(address: "/?walkin=tricky-12", browser: "friend")
  for it in [tab, friend] { dry(it) }
  expect (seated(friend), cart(friend)) == ("Tricky No. 12", cart(tab))
  expect playing.notes(friend) == playing.notes(tab)

  seat(tab, "The Big Flip")
  expect not tab.is_visible("Copy a link")
}

test "a linked walk-in is there at the plain address, and leaving her link forgets it" {
  tab = open_salon(address: "/?walkin=easy-7")
  tab.visit("/")
  expect seated(tab) == "Easy No. 7"
  tab.click("Add a roller to lock A")
  tab.visit("/?walkin=tricky-7")
  expect seated(tab) == "Tricky No. 7" and rollers(tab, 0).is_empty()
  tab.visit("/?walkin=easy-7")
  expect rollers(tab, 0).size == 1
  seat(tab, "The Big Flip")
  tab.reload()
  expect seated(tab) == "The Big Flip"
}

test "a damaged link says so, and changes nothing" {
  set_time_limit(2m)
  tab = open_salon()
  seat(tab, "The Stone-Cold Classic")
  saved = read_save(tab)
  for code in ["easy-0", "easy-1000", "easy-07", "Easy-7", "hard-7", ""] {
    tab.visit("/?walkin={code}")
    expect tab.has_text(css(".toast"), "That link is damaged.")
    expect seated(tab) == "The Stone-Cold Classic" and read_save(tab) == saved
  }
}

test "an address that has a style ignores its walk-in, whichever of them is damaged" {
  tab = open_salon(address: "/?style=zzzz&walkin=easy-7")
  expect seated(tab) == "The Big Flip" and tab.count(css(".toast")) == 1
  for code in ["easy-7", "hard-7"] {
    tab.visit("/?style=0815&walkin={code}")
    expect seated(tab) == "A Friend's Dare" and tab.count(css(".toast")) == 0
  }
}

test "a walk-in's link leaves the dare's card alone, even in a save that only had the dare seated" {
  tab = open_salon()
  write_save(tab, `{"seated":"link 0815"}`)
  tab.visit("/?walkin=easy-7")
  seat(tab, "A Friend's Dare")
  expect seated(tab) == "A Friend's Dare"
}

// What a level's card says.
fn card(tab: BrowserTab, level: Level) -> Text {
  tab.click("Customers")
  lines = tab.texts(css(".book li:nth-child({10 + Int(level)}) :is(b, .record)"))
  expect tab.is_visible("0 of 27 stars")
  tab.click("Close")
  lines.join(" / ")
}

test "with nothing saved, the book has each level's No. 1 between Medusa and the studio" {
  set_time_limit(2m)
  tab = open_salon()
  tab.click("Customers")
  expect tab.texts(css(".appointment b"))[8..] == [
    "The Stone-Cold Classic",
    "Easy No. 1",
    "Tricky No. 1",
    "Outrageous No. 1",
    "Your Own Creation",
  ]
  tab.click("Close")
  for level in Level.all {
    expect card(tab, level) == "{level.label} No. 1 / 0 served / Run 0, best 0"
    seat(tab, "{level.label} No. 1")
    expect seated(tab) == "{level.label} No. 1"
  }
}

fn go_on(tab: BrowserTab) { tab.click(css(".counter button", showing: "Next")) }

test "a run goes by first wins alone, and Next follows the level's card" {
  set_time_limit(5m)
  tab = open_salon()
  seat(tab, "Easy No. 1")
  win(tab, :easy, 1)
  go_on(tab)
  win(tab, :easy, 2)
  expect card(tab, :easy) == "Easy No. 3 / 2 served / Run 2, best 2"

  go_on(tab)
  tab.click("Peek")
  win(tab, :easy, 3)
  expect card(tab, :easy) == "Easy No. 4 / 3 served / Run 0, best 2"
  expect card(tab, :tricky) == "Tricky No. 1 / 0 served / Run 0, best 0"

  tab.visit("/?walkin=easy-3")
  tab.click("Set it again")
  win(tab, :easy, 3)
  expect (read_save(tab) else "").contains(`"walk-in easy-3":3`)
  expect card(tab, :easy) == "Easy No. 4 / 3 served / Run 0, best 2"
  go_on(tab)
  expect seated(tab) == "Easy No. 4"
}

test "Dry it and Fix it finish the last Outrageous walk-in, out of turn and beside a dare" {
  set_time_limit(3m)
  tab = open_salon(address: "/?style=0815")
  tab.visit("/?walkin=outrageous-999")
  expect tab.count(css(".lock")) == 5
  dry(tab)
  while not tab.is_visible("Set it again") {
    for button in ["A", "B", "C", "D", "E"].map(it => "Fix it on lock {it}") {
      if tab.is_visible(button) { tab.click(button) }
    }

    dry(tab)
  }

  // The browser has invented the very style that this test does.
  made = invent(WalkIn { level: :outrageous, number: 999 }).make()
  expect [0, 1, 2, 3, 4].flat_map(lock => rollers(tab, lock)) == made.rollers.map(describe)
  expect cart(tab).filter_map(it => it.cut_text("×").1?.to_int()).sum() == 4

  expect card(tab, :outrageous) == "Outrageous No. 1 / 1 served / Run 0, best 0"
  tab.click("Customers")
  expect tab.texts(css(".appointment b"))[13..] == ["A Friend's Dare"]
}

test "a walk-in who's in two tabs is served once, even if both dry her at the same time" {
  set_time_limit(3m)
  do_both_dry = each(false, true)
  tabs = [0, 1].map(_ => open_salon(address: "/?walkin=tricky-12"))
  set_hair(tabs[0], :tricky, 12)
  if do_both_dry { tabs[1].click("Dry it") }
  dry(tabs[0])
  for tab in tabs {
    expect card(tab, :tricky) == "Tricky No. 1 / 1 served / Run 1, best 1"
    tab.reload()
    expect card(tab, :tricky) == "Tricky No. 1 / 1 served / Run 1, best 1"
  }

  plain = open_salon()
  expect seated(plain) == "Tricky No. 12" and plain.is_visible("Made in 1 drying")
}

test "a save from before there were walk-ins loses nothing when one is served" {
  set_time_limit(2m)
  tab = open_salon()
  roller = `{"lock":0,"start":2,"size":"large","winding":"clockwise","quarters":1}`
  cards = `"cards":{"Dot":{"rollers":[` + roller + `],"dried":[],"dryings":1}}`
  write_save(tab, `{"dare":"link 0815","stars":{"Dot":2},` + cards + "}")
  tab.visit("/?walkin=easy-1")
  win(tab, :easy, 1)
  seat(tab, "The Big Flip")
  expect rollers(tab, 0).size == 1 and tab.is_visible("Drying 2 can earn")
  tab.click("Customers")
  expect tab.is_visible("2 of 27 stars") and tab.is_visible("A Friend's Dare")
}
