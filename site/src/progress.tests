import random
import test_tabs { BrowserTab, css, role, wait }
import ./helpers/opening { open_salon, seating, write_save }
import ./helpers/playing {
  cart, click_along, dry, notes, point_along, rollers, seat, set_dots_hair, set_dots_left,
}
import ./rules/customers { customers }
import ./rules/roller { Roller }

with test_tabs

test "a reload keeps the rollers, the marks and the count of dryings" {
  tab = open_salon()
  set_dots_left(tab)
  dry(tab)
  click_along(tab, 1, 10, 0.5)
  before = (rollers(tab, 0), rollers(tab, 1), notes(tab))
  tab.reload()
  expect (rollers(tab, 0), rollers(tab, 1), notes(tab)) == before
  expect tab.is_visible("Drying 2 can earn")
}

test "each customer keeps her own rollers, and the last one seated is there after a reload" {
  tab = open_salon()
  set_dots_left(tab)
  seat(tab, "The Battering Ram")
  expect cart(tab) == ["Small ×2", "Medium ×2", "Large ×2", "Jumbo ×2"]
  playing.choose(tab, "Jumbo")
  tab.reload()
  expect tab.texts(css("h2")) == ["The Battering Ram"]

  // Dot's cart has no jumbo rollers, so the choice falls to a size that it does have.
  playing.choose(tab, "Jumbo")
  seat(tab, "The Big Flip")
  tab.click("Add a roller to lock A")
  expect rollers(tab, 0) == [
    "Large roller on lock A, 5 to 11 cm, 2 quarter turns clockwise",
    "Large roller on lock A, 11 to 14 cm, 1 quarter turn clockwise",
  ]
}

test "changing customers stops the dryer, and it counts for neither" {
  tab = open_salon()
  tab.click("Dry it")
  seat(tab, "The Sweetheart")
  wait(3s)
  expect notes(tab).is_empty() and tab.is_visible("Drying 1 can earn")
  seat(tab, "The Big Flip")
  expect notes(tab).is_empty() and tab.is_visible("Drying 1 can earn")
}

test "the book keeps each customer's best stars" {
  set_time_limit(2m)
  tab = open_salon()
  set_dots_hair(tab)
  dry(tab)
  tab.click("Set it again")
  expect rollers(tab, 0).is_empty()
  dry(tab)
  set_dots_hair(tab)
  dry(tab)
  expect tab.is_visible("Made in 2 dryings")

  tab.click("Next: Valentina")
  expect tab.texts(css("h2")) == ["The Sweetheart"]
  tab.click("Customers")
  expect tab.is_visible("3 of 27 stars")
  expect tab.name_of(css(".book li:nth-child(1) .stars")) == "3 of 3 stars"
  expect tab.name_of(css(".book li:nth-child(2) .stars")) == "0 of 3 stars"
}

test "two tabs don't lose each other's customers" {
  (one, other) = (open_salon(), open_salon())
  seat(other, "The Sweetheart")
  one.click("Add a roller to lock A")
  other.click("Add a roller to lock B")
  seat(one, "The Sweetheart")
  seat(other, "The Big Flip")
  expect rollers(one, 1).size == 1 and rollers(other, 0).size == 1
}

test "a peek in one tab loses no roller that was put in from another, and costs both a star" {
  (one, other) = (open_salon(), open_salon())
  one.click("Add a roller to lock A")
  other.click("Peek")
  expect one.is_visible(role(:img, "2 of 3 stars"))
  one.reload()
  expect rollers(one, 0).size == 1
}

test "a tab that was left open doesn't wipe out a style that was invented in another" {
  idle = open_salon()
  seat(idle, "Your Own Creation")
  fresh = open_salon()
  for lock in ["A", "B"] { fresh.click("Add a roller to lock {lock}") }
  fresh.close()
  idle.click("Add a roller to lock C")
  idle.reload()
  expect idle.count(css(".roller")) == 3
}

const buttons: List<Text> = [
  "Add a roller to lock A", "Add a roller to lock B", "Take all the rollers out", "Peek", "Dry it",
  "Fix it on lock A", "Fix it on lock B", "Fix it on lock C", "Set it again",
]

fn standing(tab: BrowserTab) -> List<Text> {
  [0, 1, 2].flat_map(lock => rollers(tab, lock))
    + notes(tab)
    + tab.texts(css(".score"))
    + [tab.name_of(css(".score .stars"))]
}

test "a game that's played from two tabs goes just as it would in one" {
  set_time_limit(5m)
  var rng = random.new(each(1, 2))
  tabs = [open_salon(), open_salon()]
  alone = open_salon(browser: "alone")
  for tab in tabs[..] + [alone] { tab.set_frame_rate(1) }
  for _ in 0..16 {
    offered = buttons.filter(it => alone.is_visible(it) and alone.is_enabled(it))
    button = offered[rng.below(offered.size)]
    for tab in [alone, tabs[rng.below(2)]] { tab.click(button) }
    if button == "Dry it" { wait(2s) }
    expect tabs.all(it => standing(it) == standing(alone))
  }
}

test "another tab's change ends a drag, the dryer and Undo, but only for the same customer" {
  set_time_limit(2m)
  (one, other) = (open_salon(), open_salon())
  click_along(one, 0, 14, 0.5)
  one.pointer_down()
  point_along(one, 0, 14, 6.5)
  seat(other, "The Sweetheart")
  other.click("Add a roller to lock A")
  point_along(one, 0, 14, 7.5)
  expect rollers(one, 0)[0].contains("7 to 10") and one.is_enabled("Undo")

  seat(other, "The Big Flip")
  other.click("Add a roller to lock B")
  one.pointer_up()
  expect rollers(one, 0)[0].contains("0 to 3") and one.is_disabled("Undo")

  one.click("Dry it")
  other.click("Add a roller to lock C")
  wait(2s)
  expect one.count(css(".roller")) == 3 and one.is_visible("Drying 1 can earn")
}

test "a tab that slept through another's change catches up when it's shown" {
  tab = open_salon()
  tab.hide()
  write_save(tab, seating("Dot", set: [Roller.fresh(0, :large)]), is_heard: false)
  tab.show()
  tab.click("Peek")
  tab.reload()
  expect rollers(tab, 0).size == 1
}

test "the rollers stay in if the storage is cleared, or is full" {
  tab = open_salon()
  tab.click("Add a roller to lock A")
  write_save(tab, none)
  tab.click("Add a roller to lock B")
  tab.set_storage_full(true)
  tab.click("Add a roller to lock C")
  expect tab.count(css(".roller")) == 3
}

test "saved rollers that break the rules are left out" {
  tab = open_salon()
  saved = [(0, 2), (0, 3), (0, 13), (7, 0)].map(((lock, start)) => {
    `{"lock":`
      + "{lock}"
      + `,"start":`
      + "{start}"
      + `,"size":"large","winding":"clockwise","quarters":1}`
  })

  write_save(tab, `{"cards":{"Dot":{"rollers":[` + saved.join(",") + "]}}}")
  tab.reload()
  expect rollers(tab, 0) == ["Large roller on lock A, 2 to 5 cm, 1 quarter turn clockwise"]
  expect cart(tab)[2] == "Large ×2"
}

test "a save that says the model was dried doesn't break the studio" {
  tab = open_salon()
  invented = [Roller.fresh(0, :large)]
  write_save(tab, seating("Kiki", set: invented, dried: invented))
  tab.reload()
  wait(500ms)
  expect rollers(tab, 0).size == 1 and notes(tab).is_empty()
}

test "whatever a save says was dried, the hair can still be worked on" {
  set_time_limit(3m)
  name = each("Dot", "Kiki")
  tab = open_salon()
  on_no_lock = Roller.fresh(9, :large)
  settings: List<List<Roller>> = [[], [Roller.fresh(0, :large)], [on_no_lock]]
  for set in settings {
    for dried in settings {
      write_save(tab, seating(name, set: set, dried: dried, dryings: u32.max_value()))
      tab.reload()
      wait(500ms)
      tab.click("Add a roller to lock B")
      expect rollers(tab, 1).size == 1
    }
  }
}

test "the next customer is the next one without stars, and then Tricky's walk-in" {
  tab = open_salon()
  set_dots_hair(tab)
  dry(tab)
  write_save(tab, `{"stars":{"Dot":3,"Valentina":1}}`)
  expect tab.is_visible("Next: Beatrix")

  everyone = customers.map(it => "\"{it.name}\":2").join(",")
  write_save(tab, `{"stars":{` + everyone + "}}")
  tab.click("Next: Mei")
  expect tab.texts(css("h2")) == ["Tricky No. 1"]
}

test "after the last customer, Next goes round to the first one without stars" {
  tab = open_salon(save: seating("Medusa", set: customers[8].style.make().rollers))
  write_save(tab, `{"stars":{"Dot":3}}`)
  dry(tab)
  expect tab.is_visible("Next: Valentina")
}

test "Set it again gives back the star that a peek cost" {
  tab = open_salon()
  for _ in 0..2 { tab.click("Peek") }
  set_dots_hair(tab)
  dry(tab)
  expect tab.is_visible("Made in 1 drying") and tab.is_visible(role(:img, "2 of 3 stars"))
  tab.click("Set it again")
  expect tab.is_visible(role(:img, "3 of 3 stars")) and tab.is_visible("costs a star")
}

test "a save that can't be read is put aside, and the book starts empty" {
  tab = open_salon(save: "not a save")
  tab.click("Add a roller to lock A")
  expect rollers(tab, 0) == ["Large roller on lock A, 0 to 3 cm, 1 quarter turn clockwise"]
  tab.click("Customers")
  expect tab.is_visible("0 of 27 stars")
  expect tab.stored(:local, "{opening.save_key}.unread") == some("not a save")
}
