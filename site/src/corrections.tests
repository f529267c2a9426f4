// Corrections that need something done first, as they read and work on the page.
import test_tabs { BrowserTab, css }
import ./helpers/playing { after_drying, dry, notes, put_in, rollers }
import ./helpers/shorthand { a, b, c, d, e, left, right }
import ./rules/roller { Roller }

with test_tabs

fn select(tab: BrowserTab, size: Str, lock: Str, start: Int) {
  tab.click(css(".roller[aria-label^='{size} roller on lock {lock}, {start} to']"))
}

fn take_out(tab: BrowserTab, size: Str, lock: Str, start: Int) {
  select(tab, size, lock, start)
  tab.click("Take it out")
}

test "a note names the roller that's in the way, until it has been taken out" {
  tab = after_drying("Medusa", [left(e, :large, 3, 1), right(e, :small, 7, 3)])
  expect notes(tab)[e]
    == "At 6 cm it should start to curl. Take out the small roller at 7 cm. "
      + "Then add a medium roller, 2 quarter turns clockwise, at 6 cm on this lock."
  take_out(tab, "Small", "E", 7)
  expect notes(tab)[e]
    == "At 6 cm it should start to curl. Add a medium roller, 2 quarter turns clockwise."
}

fn hair(tab: BrowserTab, locks: Int) -> List<List<Text>> {
  List.filled_by(locks, lock => rollers(tab, lock))
}

// The Countess, with the first rollers of A and D the wrong way round.
const swapped: List<Roller> = [
  right(a, :large, 5, 1), left(a, :small, 13, 3),
  right(b, :large, 1, 1), left(b, :small, 9, 3),
  right(c, :small, 8, 1), left(c, :medium, 9, 4),
  left(d, :jumbo, 1, 1), right(d, :small, 9, 3),
  left(e, :jumbo, 5, 1), right(e, :small, 13, 3),
]

test "Fix it takes a wrong roller from another lock, and one Undo brings back both" {
  tab = after_drying("The Countess", swapped)
  expect notes(tab)[a]
    == "At 5 cm it curls too tightly. The cart has no jumbo rollers left, so take out the jumbo "
      + "roller at 1 cm on lock D. Then use a jumbo roller, 1 quarter turn clockwise, in place of "
      + "the large roller at 5 cm."

  before = (hair(tab, 5), notes(tab))
  tab.click("Fix it on lock A")
  expect rollers(tab, a) == [
    "Small roller on lock A, 13 to 16 cm, 3 quarter turns counterclockwise",
    "Jumbo roller on lock A, 5 to 9 cm, 1 quarter turn clockwise",
  ]
  expect rollers(tab, d) == ["Small roller on lock D, 9 to 12 cm, 3 quarter turns clockwise"]
  expect notes(tab)[d]
    == "At 1 cm it should start to curl. Add a large roller, 1 quarter turn counterclockwise."

  tab.click("Undo")
  expect (hair(tab, 5), notes(tab)) == before
  tab.click("Redo")
  tab.click("Fix it on lock D")
  dry(tab)
  expect tab.is_visible("Made in 2 dryings")
}

test "of two rollers that are as wrong as each other, the first by letter comes out" {
  tab = after_drying("Valentina", [left(d, :jumbo, 4, 1), left(a, :jumbo, 4, 1)])
  for lock in [b, c] {
    expect notes(tab)[lock].contains("the jumbo roller at 4 cm on lock A.")
  }

  tab.click("Fix it on lock B")
  expect rollers(tab, a).is_empty()
  expect notes(tab)[c].contains("the jumbo roller at 4 cm on lock D.")
}

test "the roller with the least hair right comes out, though its letter is later" {
  tab = after_drying("Valentina", [right(b, :jumbo, 5, 2), left(d, :jumbo, 4, 1)])
  expect notes(tab)[c]
    == "At 6 cm it should start to curl. The cart has no jumbo rollers left, so take out the jumbo "
      + "roller at 4 cm on lock D. Then add a jumbo roller, 2 quarter turns counterclockwise, at "
      + "6 cm on this lock."
}

test "a curl that's spread over two rollers gives one up, and is still like the picture" {
  tab = after_drying("Valentina", [
    right(a, :medium, 4, 3),
    right(b, :jumbo, 6, 1),
    right(b, :jumbo, 10, 1),
    left(d, :medium, 4, 3),
  ])
  expect notes(tab)[c]
    == "At 6 cm it should start to curl. The cart has no jumbo rollers left, so make the curl at "
      + "6 cm on lock B with one jumbo roller. Take out the jumbo roller at 6 cm on lock B and the "
      + "jumbo roller at 10 cm on lock B. Add a jumbo roller, 2 quarter turns clockwise, at 6 cm on "
      + "lock B. Then add a jumbo roller, 2 quarter turns counterclockwise, at 6 cm on this lock."

  tab.click("Fix it on lock C")
  expect rollers(tab, b) == ["Jumbo roller on lock B, 6 to 14 cm, 2 quarter turns clockwise"]
  expect rollers(tab, c) == ["Jumbo roller on lock C, 6 to 14 cm, 2 quarter turns counterclockwise"]
  expect notes(tab)[b] == "Just like the picture."
}

test "a note that sets another curl again can be followed by hand" {
  tab = after_drying("Valentina", [right(b, :jumbo, 6, 1), right(b, :jumbo, 10, 1)])
  for start in [6, 10] { take_out(tab, "Jumbo", "B", start) }
  expect notes(tab)[b] == "Changed. Dry it again to see."
  put_in(tab, right(b, :jumbo, 6, 2), 16)
  expect notes(tab)[b..d] == [
    "Just like the picture.",
    "At 6 cm it should start to curl. Add a jumbo roller, 2 quarter turns counterclockwise.",
  ]
  put_in(tab, left(c, :jumbo, 6, 2), 16)
  expect rollers(tab, c) == ["Jumbo roller on lock C, 6 to 14 cm, 2 quarter turns counterclockwise"]
}

test "if no other curl can spare a roller, the one that's being mended is set again" {
  code = "00070087040407c40b840f44"
  others = [b, c, d, e].map(lock => right(lock, :small, 2, 1))
  set = others + [right(a, :small, 0, 3), right(a, :small, 3, 4)]
  tab = after_drying("link {code}", set, address: "/?style={code}")
  expect notes(tab)[a]
    == "At 7 cm it should start to curl. The cart has no small rollers left, so make the curl at "
      + "0 cm with 2 small rollers. Take out the small roller at 0 cm and the small roller at 3 cm. "
      + "Add a small roller, 4 quarter turns clockwise, at 0 cm, and a small roller, 4 quarter turns "
      + "clockwise, at 4 cm."

  tab.click("Fix it on lock A")
  expect rollers(tab, a) == [
    "Small roller on lock A, 0 to 4 cm, 4 quarter turns clockwise",
    "Small roller on lock A, 4 to 8 cm, 4 quarter turns clockwise",
  ]
  dry(tab)
  expect tab.is_visible("Made in 2 dryings")
}

test "a swap can be followed in the order of its words, though the old turns wouldn't fit" {
  // As jumbos, A's would run into the small roller, and E's would hang off the tip.
  tab = after_drying("The Countess", [
    right(a, :small, 5, 2),
    left(a, :small, 12, 1),
    left(e, :medium, 5, 4),
  ])
  expect notes(tab)[a]
    == "At 5 cm it curls too tightly. Use a jumbo roller, 1 quarter turn clockwise."
  for (size, lock) in [("Small", "A"), ("Medium", "E")] {
    select(tab, size, lock, 5)
    for label in ["Jumbo", "1 quarter turn"] {
      tab.click(label)
      expect tab.texts(css(".refusal")).all(it => it.is_empty())
    }
  }

  expect rollers(tab, a)[0] == "Jumbo roller on lock A, 5 to 9 cm, 1 quarter turn clockwise"
  expect rollers(tab, e) == ["Jumbo roller on lock E, 5 to 9 cm, 1 quarter turn counterclockwise"]
}

test "a roller keeps its turns if they fit the new size, or if no note asks for that size" {
  tab = after_drying("The Countess", [right(a, :small, 5, 2), left(e, :small, 5, 4)])
  select(tab, "Small", "A", 5)
  tab.click("Jumbo")
  expect rollers(tab, a) == ["Jumbo roller on lock A, 5 to 13 cm, 2 quarter turns clockwise"]
  select(tab, "Small", "E", 5)
  tab.click("Large")
  expect tab.has_text(css(".refusal"), "There isn't enough hair for that.")
}
