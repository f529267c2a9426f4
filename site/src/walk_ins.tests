// Walk-ins on the page: their links, their cards in the book and their runs.
import test_tabs { BrowserTab, css, open_tab, role }
import ./playing { cart, dry, open_salon, put_in, rollers, seat }
import ./rules/inventing { invent }
import ./rules/walk_in { Level, WalkIn }

with test_tabs

fn seated(tab: BrowserTab) -> Text { tab.texts(css(".speech h2"))[0] }

// Sets the seated walk-in's hair on the fewest rollers, and dries it.
fn win(tab: BrowserTab, level: Level, number: Int) {
  expect seated(tab) == "{level.label} No. {number}"
  made = invent(WalkIn { level, number }).make()
  for roller in made.rollers { put_in(tab, roller, made.lengths[roller.lock]) }
  dry(tab)
  expect tab.is_visible("Set it again")
}

test "Easy No. 1 has three locks, and making her empties the cart" {
  set_time_limit(2m)
  tab = open_salon(address: "/?walkin=easy-1")
  expect tab.count(css(".lock")) == 3
  win(tab, :easy, 1)
  expect tab.is_visible(role(:img, "3 of 3 stars"))
  expect not cart(tab).is_empty() and cart(tab).all(it => it.ends_with("×0"))
  expect tab.is_enabled("Copy a link")
}

test "a walk-in offers her link, which gives another browser the same locks and cart" {
  tab = open_salon(address: "/?walkin=tricky-12")
  tab.click("Copy a link")
  expect (tab.copied() else "").ends_with("/?walkin=tricky-12")
  friend = open_tab("/?walkin=tricky-12", browser: "friend")
  friend.set_frame_rate(4)
  for it in [tab, friend] { dry(it) }
  expect (seated(friend), cart(friend)) == ("Tricky No. 12", cart(tab))
  expect playing.notes(friend) == playing.notes(tab)

  seat(tab, "The Big Flip")
  expect not tab.is_visible("Copy a link")
}

test "a linked walk-in is there at the plain address, and leaving her link forgets it" {
  tab = open_salon(address: "/?walkin=easy-7")
  tab.visit("/")
  expect seated(tab) == "Easy No. 7"
  tab.click("Add a roller to lock A")
  tab.visit("/?walkin=tricky-7")
  expect seated(tab) == "Tricky No. 7" and rollers(tab, 0).is_empty()
  tab.visit("/?walkin=easy-7")
  expect rollers(tab, 0).size == 1
  seat(tab, "The Big Flip")
  tab.reload()
  expect seated(tab) == "The Big Flip"
}

test "a damaged link says so, and changes nothing" {
  set_time_limit(2m)
  tab = open_salon()
  seat(tab, "The Stone-Cold Classic")
  saved = tab.stored(:local, "set-the-curls")
  for code in ["easy-0", "easy-1000", "easy-07", "Easy-7", "hard-7", ""] {
    tab.visit("/?walkin={code}")
    expect tab.has_text(css(".toast"), "That link is damaged.")
    expect seated(tab) == "The Stone-Cold Classic" and tab.stored(:local, "set-the-curls") == saved
  }
}

test "an address that has a style ignores its walk-in, whichever of them is damaged" {
  tab = open_salon(address: "/?style=zzzz&walkin=easy-7")
  expect seated(tab) == "The Big Flip" and tab.count(css(".toast")) == 1
  for code in ["easy-7", "hard-7"] {
    tab.visit("/?style=0815&walkin={code}")
    expect seated(tab) == "A Friend's Dare" and tab.count(css(".toast")) == 0
  }
}

test "a walk-in's link leaves the dare's card alone, even in a save that only had the dare seated" {
  tab = open_salon()
  tab.store(:local, "set-the-curls", `{"seated":"link 0815"}`)
  tab.visit("/?walkin=easy-7")
  seat(tab, "A Friend's Dare")
  expect seated(tab) == "A Friend's Dare"
}
