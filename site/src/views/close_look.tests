// A close look at one lock, as it's seen in the mirror.
import test_tabs { BrowserTab, css, role, wait }
import ../helpers/everyone { bringing, dried_as, open_for, picture_of }
import ../helpers/opening { open_salon, read_save }
import ../helpers/playing { dry, put_in, seat }
import ../helpers/reading { read }
import ../helpers/seeing {
  expect_nothing_else, is_hair, is_pale, is_picture, notch, numbers, red_round, tags_of,
}
import ../helpers/sketch { Glass, Sketch }
import ../rules/roller { Roller }
import ../rules/studio { dare_with_code }

with test_tabs

fn press_letter(tab: BrowserTab, letter: Str) {
  tab.click("Close look at lock {letter}")
  wait(2s)
}

fn pressed(tab: BrowserTab) -> List<Text> { tab.texts(css(".letter[aria-pressed=true]")) }

// The lock's picture is all there, and no other lock's shows anywhere that's clear of it.
fn expect_alone(tab: BrowserTab, locks: [Sketch], index: Int) {
  lock = locks[index]
  (glass, hair) = (Glass.close_on(tab, lock), lock.points())
  expect_nothing_else(glass, [lock])
  for other in locks {
    for cm in 1..other.length - 1 {
      point = other.at(F64(cm) + 0.5)
      if other == lock and point.distance_to(lock.at(0.0)) > 0.8 {
        expect is_picture(glass.color(point))
      } else if hair.all(it => it.distance_to(point) > 0.8) {
        expect not is_picture(glass.color(point))
      }
    }
  }
}

fn expect_notches(glass: Glass, lock: Sketch) {
  for cm in 1..lock.length {
    if cm % 5 != 0 { expect glass.color(lock.at(F64(cm))) == notch }
  }
}

test "on a phone, Medusa's C is shown alone and large, and can be counted through dried hair" {
  set_time_limit(3m)
  medusa = bringing("The Stone-Cold Classic")
  (locks, tab) = (picture_of(medusa), open_for(medusa))
  tab.resize(360, 640, pixel_ratio: 3.0)
  press_letter(tab, "C")
  glass = Glass.close_on(tab, locks[2])
  expect_alone(tab, locks, 2)
  expect_notches(glass, locks[2])
  for cm in 1..locks[2].length {
    expect locks[2].at(F64(cm)).distance_to(locks[2].at(F64(cm - 1))) * glass.pixels_per_cm >= 13.0
  }

  expect tab.is_visible("Drying 1 can earn") and tab.is_visible(role(:img, "3 of 3 stars"))

  dry(tab)
  dried = locks.map(it => Sketch { ..it, rollers: [] })
  whole = Glass.showing(tab, locks + dried)
  expect pressed(tab).is_empty() and dried.all(it => is_hair(whole.color(it.at(12.5)), medusa))

  press_letter(tab, "C")
  expect_notches(glass, locks[2])
  expect is_hair(glass.color(locks[2].at(1.5)), medusa)

  // The notch at 3 cm covers one twelfth of the ring, and the number 5 covers two.
  ring = locks[2].at(4.0)
  expect red_round(glass, ring) == 9 and tags_of(glass, ring).map(it => it.text) == ["4cm"]

  // B and D would be in view, with their rings.
  for (lock, cm) in [(1, 3.0), (3, 4.0)] {
    expect glass.color(dried[lock].at(2.0)).a == 0 and red_round(glass, locks[lock].at(cm)) == 0
  }
}

test "a close look at a crowded dare outlines a roller, and shows its curl only with Peek" {
  set_time_limit(3m)
  dare = dare_with_code("000700870107018703df078f088f0b570f1f") else panic("that code is damaged")
  (locks, tab) = (picture_of(dare), open_for(dare))
  press_letter(tab, "D")
  expect_alone(tab, locks, 3)

  roller = Roller { lock: 3, start: 2, size: :medium, winding: :clockwise, quarters: 1 }
  put_in(tab, roller, 18)
  wait(2s)
  glass = Glass.close_on(tab, locks[3])
  edge = glass.color(locks[3].at(3.5, aside: -0.62))
  expect (edge.r, edge.g, edge.b) == (127, 211, 247)
  swung = Sketch { ..locks[3], rollers: [roller] }.at(6.0)
  expect glass.color(swung).a == 0
  tab.click("Peek")
  wait(3s)
  expect is_hair(glass.color(swung), dare)
  tab.click("Peek")

  press_letter(tab, "B")
  expect_alone(tab, locks, 1)
  press_letter(tab, "B")
  whole = Glass.showing(tab, locks)
  expect locks.all(it => is_picture(whole.color(it.at(6.5))))
}

test "the notches and numbers go over a finished lock too" {
  set_time_limit(2m)
  ramona = bringing("The Battering Ram")
  locks = picture_of(ramona)
  tab = open_salon(save: dried_as(ramona, locks))
  tab.set_reduced_motion(true)
  press_letter(tab, "B")
  glass = Glass.close_on(tab, locks[1])
  expect is_hair(glass.color(locks[1].at(7.5)), ramona)
  expect_notches(glass, locks[1])

  // The shine on her lilac hair is pale too.
  for cm in [5, 10, 15, 20] {
    expect read(glass, locks[1].at(F64(cm)), numbers, it => is_pale(it) and it.r >= it.b) == "{cm}"
  }
}

test "a close look saves nothing, isn't a step for Undo, and is gone after a reload" {
  tab = open_salon()
  tab.click("Add a roller to lock A")
  saved = read_save(tab)
  for letter in ["A", "B", "B", "C"] { press_letter(tab, letter) }
  expect read_save(tab) == saved
  tab.click("Undo")
  expect tab.is_disabled("Undo") and pressed(tab) == ["C"]
  tab.click("Redo")
  expect read_save(tab) == saved
  tab.reload()
  expect pressed(tab).is_empty()
}

test "a close look outlasts Fix it and another tab's change, but not a seating" {
  set_time_limit(2m)
  tab = open_salon()
  seat(tab, "The Stone-Cold Classic")
  dry(tab)
  press_letter(tab, "E")
  tab.click("Fix it on lock E")
  open_salon().click("Add a roller to lock A")
  expect tab.count(css(".roller")) == 2 and pressed(tab) == ["E"]
  seat(tab, "The Big Flip")
  wait(1s)
  expect tab.is_visible(role(:img, "Dot in the mirror, with a silhouette of The Big Flip"))
}

test "a letter can be pressed by keyboard, as How to play says, but not in the studio" {
  tab = open_salon()
  tab.press_in("Close look at lock B", "enter")
  expect tab.is_visible(role(:img, "A close look at lock B of The Big Flip"))
  tab.press("space")
  expect pressed(tab).is_empty()
  seat(tab, "Your Own Creation")
  expect tab.count(css(".letter")) == 5 and tab.count(css("button.letter")) == 0
  tab.click("How to play")
  expect tab.has_text(css(".help"), "Press a lock's letter")
}

test "a close look outlasts Set it again, which starts everything else afresh" {
  tab = open_salon()
  playing.set_dots_hair(tab)
  dry(tab)
  press_letter(tab, "B")
  tab.click("Set it again")
  expect tab.is_visible(role(:img, "A close look at lock B of The Big Flip"))
  expect playing.cart(tab) == ["Small ×1", "Medium ×2", "Large ×3"]
  expect tab.is_visible("Drying 1 can earn") and tab.is_disabled("Undo")
}

test "a close look outlasts a drying and a win in another tab" {
  set_time_limit(2m)
  tab = open_salon()
  playing.set_dots_left(tab)
  dry(tab)
  press_letter(tab, "B")
  other = open_salon()
  for lock in ["B", "C"] { other.click("Fix it on lock {lock}") }
  dry(other)
  expect tab.is_visible("Made in 2 dryings")
  expect tab.is_visible(role(:img, "A close look at lock B of The Big Flip"))
}
