// Every style, as it's seen in the mirror and made at the bench.
import test_tabs { BrowserTab, css, role, wait }
import ../helpers/everyone { bringing, dried_as, open_for, picture_of, titles }
import ../helpers/opening { open_salon }
import ../helpers/playing { dry, notes, put_in }
import ../helpers/reading { Lettering, read }
import ../helpers/seeing {
  expect_nothing_else, is_hair, is_pale, is_picture, notch, numbers, red_round, tags_of,
}
import ../helpers/sketch { Glass, Sketch }
import ../rules/curve { Point }
import ../rules/roller { Roller }
import ../rules/studio { dare_with_code }

with test_tabs

// Whether another lock, or a distant part of this one, comes within `reach` of a point on it.
fn is_crossed(locks: [Sketch], lock: Int, cm: F64, reach: F64) -> Bool {
  point = locks[lock].at(cm)
  for index, other in locks {
    for tenths, it in other.points() {
      is_elsewhere = index != lock or (F64(tenths) / 10.0 - cm).abs() > 1.5
      if is_elsewhere and it.distance_to(point) < reach { return true }
    }
  }

  false
}

// At three pixels to one, the middle of a thin line is clear of its blurred edges.
fn look_closely(tab: BrowserTab, locks: [Sketch]) -> Glass {
  tab.set_reduced_motion(true)
  tab.resize(1280, 800, pixel_ratio: 3.0)
  wait(1s)
  Glass.showing(tab, locks)
}

test "each picture follows its style from root to tip" {
  set_time_limit(5m)
  customer = bringing(each(titles))
  locks = picture_of(customer)
  glass = look_closely(open_for(customer), locks)
  expect_nothing_else(glass, locks)
  for index, lock in locks {
    // Halfway between the notches, except where a crossing lock may have one.
    for cm in List.filled_by(lock.length, it => F64(it) + 0.5) {
      if not is_crossed(locks, index, cm, 0.6) { expect is_picture(glass.color(lock.at(cm))) }
    }
  }
}

const letters = Lettering { height: 0.68, half_width: 0.45, alphabet: "ABCDE" }

test "each picture has a notch at every centimeter, and the right number at every fifth" {
  set_time_limit(5m)
  customer = bringing(each(titles))
  locks = picture_of(customer)
  glass = look_closely(open_for(customer), locks)
  numbered =
    locks.flat_map(lock => List.filled_by(lock.length / 5, it => lock.at(F64(it + 1) * 5.0)))
  for lock in locks {
    for cm in 1..lock.length {
      point = lock.at(F64(cm))
      if cm % 5 == 0 {
        expect read(glass, point, numbers, is_pale) == "{cm}"
      } else if not is_under_a_number(point, numbered) {
        expect glass.color(point) == notch
      }
    }
  }
}

// Where hair crosses, a number may cover a notch of the other strand.
fn is_under_a_number(point: Point, numbered: [Point]) -> Bool {
  numbered.any(it => it.distance_to(point) < 0.5)
}

test "where two numbers would run together, only one is painted" {
  // Lock C bends across lock D, with its 15 half a centimeter from that one's 10.
  customer = dare_with_code("0834") else panic("that code is damaged")
  locks = picture_of(customer)
  glass = look_closely(open_for(customer), locks)
  expect read(glass, locks[2].at(15.0), Lettering { ..numbers, half_width: 1.6 }, is_pale) == "15"
}

test "each lock has the letter at its root that it has on the bench" {
  set_time_limit(5m)
  customer = bringing(each(titles))
  locks = picture_of(customer)
  tab = open_for(customer)
  glass = look_closely(tab, locks)
  expected = List.filled_by(locks.size, it => Text("ABCDE"[it..it + 1]))
  expect locks.map(it => read(glass, it.at(-0.15), letters, color => not is_pale(color)))
    == expected
  expect tab.texts(css(".bench .letter")) == expected
}

test "each style can be made by hand, and dries into its picture" {
  set_time_limit(5m)
  customer = bringing(each(titles))
  locks = picture_of(customer)
  tab = open_for(customer)
  for lock in locks {
    for roller in lock.rollers { put_in(tab, roller, lock.length) }
  }

  dry(tab)
  expect notes(tab) == List.filled(locks.size, "Just like the picture.")
  expect tab.is_visible("Made in 1 drying") and tab.is_visible(role(:img, "3 of 3 stars"))

  wait(2s)  // The confetti has to land.
  glass = Glass.showing(tab, locks)
  expect_nothing_else(glass, locks)
  for lock in locks {
    for cm in 0..lock.length {
      expect is_hair(glass.color(lock.at(F64(cm) + 0.5)), customer)
    }
  }
}

// Each lock's last roller is a quarter turn short, so it strays after all its other bends.
fn short_of_a_turn(lock: Sketch) -> Sketch {
  var rollers = copy lock.rollers
  last = rollers.pop() else return lock
  if last.quarters > 1 { rollers.push(Roller { ..last, quarters: last.quarters - 1 }) }
  Sketch { ..lock, rollers }
}

test "the ring, its tag, the pin and the note all say where each lock first strays" {
  set_time_limit(5m)
  customer = bringing(each(titles))
  pictured = picture_of(customer)
  dried = pictured.map(short_of_a_turn)
  tab = open_salon(save: dried_as(customer, dried))
  glass = look_closely(tab, pictured + dried)
  for index, lock in pictured {
    last = lock.rollers.last() else {
      expect notes(tab)[index] == "Just like the picture."
        and tab.count(css("#lock-{index} .pin")) == 0
      continue
    }

    cm = last.end() - last.size.cm_per_quarter
    ring = lock.at(F64(cm))
    expect red_round(glass, ring) == 12
    expect tags_of(glass, ring).map(it => it.text) == ["{cm}cm"]
    expect notes(tab)[index].starts_with("At {cm} cm ")
    expect along_bench(tab, index, lock.length, ".pin")[0].is_near(F64(cm), 0.05)
  }
}

// How far along a lock on the bench the middle of each match is, in centimeters.
fn along_bench(tab: BrowserTab, lock: Int, length: Int, selector: Str) -> List<F64> {
  hair = tab.bounding_box(css("#lock-{lock}"))
  tab.bounding_boxes(css("#lock-{lock} {selector}"))
    .map(it => (it.x + it.width / 2.0 - hair.x) / hair.width * F64(length))
}

test "the ring shows just while its bend is the lock's first stray" {
  set_time_limit(2m)
  dot = bringing("The Big Flip")
  pictured = picture_of(dot)
  overwound = Sketch { ..pictured[2], rollers: [Roller { ..pictured[2].rollers[0], quarters: 3 }] }
  dried = pictured[..2] + [overwound]
  tab = open_salon(save: dried_as(dot, dried))

  // In the picture, her right lock's curl ends at 11 cm.
  ring = pictured[2].at(11.0)
  glass = look_closely(tab, pictured + dried)
  expect red_round(glass, ring) == 12 and tags_of(glass, ring).map(it => it.text) == ["11cm"]

  // A changed lock is rolled up, so the ring is then on the bare picture.
  tab.click("Fix it on lock C")
  wait(1s)
  bare = Glass.showing(tab, pictured)
  expect red_round(bare, ring) == 0
  put_in(tab, Roller { ..Roller.fresh(2, :small), start: 11 }, 14)
  wait(1s)
  expect red_round(bare, ring) == 12 and tags_of(bare, ring).map(it => it.text) == ["11cm"]
}

test "the bench's rulers and rollers are where their numbers say, on locks of any length" {
  customer = bringing("The Loop-the-Loop")
  locks = picture_of(customer)
  tab = open_salon(save: dried_as(customer, locks))
  wait(1s)
  for index, lock in locks {
    numbered = tab.texts(css("#lock-{index} .ruler span")).filter_map(it => it.to_float())
    expect numbered == [0.0, 5.0, 10.0, 15.0, 20.0, F64(lock.length)]
    for i, cm in along_bench(tab, index, lock.length, ".ruler span") {
      expect cm.is_near(numbered[i], 0.05)
    }

    middles = along_bench(tab, index, lock.length, ".roller")
    expect middles.size == lock.rollers.size
    for i, roller in lock.rollers {
      expect middles[i].is_near(F64(roller.start + roller.end()) / 2.0, 0.05)
    }
  }
}
