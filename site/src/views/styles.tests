// Every style, as it's seen in the mirror and made at the bench.
import json
import math { tau }
import test_tabs { BrowserTab, TestColor, css, role, wait }
import ../playing { dry, notes, open_salon, put_in, seat }
import ../rules/curve { Point }
import ../rules/customers { Customer, customers }
import ../rules/roller { Roller }
import ../rules/strangers { stranger }
import ../rules/studio { guest }
import ../rules/visit { Card }
import ../rules/walk_in { WalkIn }
import ./reading { Lettering, read }
import ./sketch { Glass, Sketch, sketch, step }

with test_tabs

// This has a curl at a root, one at a tip, one that takes two rollers, and a lock with none.
const dare = "000c0151048804c805850c3d108d"

const passer_by = stranger(WalkIn { level: :outrageous, number: 4 })

const everyone = customers + [guest(dare) else panic("the dare's code is damaged"), passer_by]
const titles = everyone.map(it => it.title)

pub fn bringing(title: Str) -> Customer {
  everyone.first_where(it => it.title == title) else panic("nobody brings that style")
}

pub fn open_for(customer: Customer) -> BrowserTab {
  if customer.origin is :link(code) { return open_salon(address: "/?style={code}") }
  if customer.origin is :walk_in(it) { return open_salon(address: "/?walkin={it.code()}") }
  tab = open_salon()
  seat(tab, customer.title)
  tab
}

pub fn picture_of(customer: Customer) -> List<Sketch> {
  sketch(customer.style.roots, customer.style.make())
}

pub fn is_picture(color: TestColor) -> Bool { color == TestColor { r: 58, g: 31, b: 71, a: 255 } }

// Hair has lighter and darker streaks, which all have its hue.
pub fn is_hair(color: TestColor, customer: Customer) -> Bool {
  (r, g, b) = (F64(color.r), F64(color.g), F64(color.b))
  hue = (1.732 * (g - b)).atan2(2.0 * r - g - b).to_degrees()
  color.a == 255
    and ((hue - F64(customer.looks.hair.0) + 180.0).floor_mod(360.0) - 180.0).abs() < 5.0
}

// Whether another lock, or a distant part of this one, comes within `reach` of a point on it.
fn is_crossed(locks: [Sketch], lock: Int, cm: F64, reach: F64) -> Bool {
  point = locks[lock].at(cm)
  for index, other in locks {
    for tenths, it in other.points() {
      is_elsewhere = index != lock or (F64(tenths) / 10.0 - cm).abs() > 1.5
      if is_elsewhere and it.distance_to(point) < reach { return true }
    }
  }

  false
}

// Expects bare glass on both sides of each lock and just past its tip, away from the customer.
pub fn expect_nothing_else(glass: Glass, locks: [Sketch]) {
  hair = locks.flat_map(it => it.points())
  for lock in locks {
    beside = [-0.9, 0.9].flat_map(
      aside => List.filled_by(lock.length, cm => lock.at(F64(cm), aside: aside))
    )
    for point in beside + [lock.at(F64(lock.length) + 0.85)] {
      is_on_customer = point.distance_to(Point {}) < 4.0 or point.y > 3.0
      if is_on_customer or hair.any(it => it.distance_to(point) < 0.8) { continue }
      expect glass.color(point).a == 0
    }
  }
}

// At three pixels to one, the middle of a thin line is clear of its blurred edges.
fn look_closely(tab: BrowserTab, locks: [Sketch]) -> Glass {
  tab.set_reduced_motion(true)
  tab.resize(1280, 800, pixel_ratio: 3.0)
  wait(1s)
  Glass.showing(tab, locks)
}

test "each picture follows its style from root to tip" {
  set_time_limit(5m)
  customer = bringing(each(titles))
  locks = picture_of(customer)
  glass = look_closely(open_for(customer), locks)
  expect_nothing_else(glass, locks)
  for index, lock in locks {
    // Halfway between the notches, except where a crossing lock may have one.
    for cm in List.filled_by(lock.length, it => F64(it) + 0.5) {
      if not is_crossed(locks, index, cm, 0.6) { expect is_picture(glass.color(lock.at(cm))) }
    }
  }
}

pub const notch = TestColor { r: 185, g: 155, b: 199, a: 255 }
pub const numbers = Lettering { height: 0.62, half_width: 0.7, alphabet: "0123456789" }
const letters = Lettering { height: 0.68, half_width: 0.45, alphabet: "ABCDE" }

pub fn is_pale(color: TestColor) -> Bool { color.g > 170 }

test "each picture has a notch at every centimeter, and the right number at every fifth" {
  set_time_limit(5m)
  customer = bringing(each(titles))
  locks = picture_of(customer)
  glass = look_closely(open_for(customer), locks)
  numbered =
    locks.flat_map(lock => List.filled_by(lock.length / 5, it => lock.at(F64(it + 1) * 5.0)))
  for lock in locks {
    for cm in 1..lock.length {
      point = lock.at(F64(cm))
      if cm % 5 == 0 {
        expect read(glass, point, numbers, is_pale) == "{cm}"
      } else if not is_under_a_number(point, numbered) {
        expect glass.color(point) == notch
      }
    }
  }
}

// Where hair crosses, a number may cover a notch of the other strand.
fn is_under_a_number(point: Point, numbered: [Point]) -> Bool {
  numbered.any(it => it.distance_to(point) < 0.5)
}

test "where two numbers would run together, only one is painted" {
  // Lock C bends across lock D, with its 15 half a centimeter from that one's 10.
  customer = guest("0834") else panic("that code is damaged")
  locks = picture_of(customer)
  glass = look_closely(open_for(customer), locks)
  expect read(glass, locks[2].at(15.0), Lettering { ..numbers, half_width: 1.6 }, is_pale) == "15"
}

test "each lock has the letter at its root that it has on the bench" {
  set_time_limit(5m)
  customer = bringing(each(titles))
  locks = picture_of(customer)
  tab = open_for(customer)
  glass = look_closely(tab, locks)
  expected = List.filled_by(locks.size, it => Text("ABCDE"[it..it + 1]))
  expect locks.map(it => read(glass, it.at(-0.15), letters, color => not is_pale(color)))
    == expected
  expect tab.texts(css(".bench .letter")) == expected
}

test "each style can be made by hand, and dries into its picture" {
  set_time_limit(5m)
  customer = bringing(each(titles))
  locks = picture_of(customer)
  tab = open_for(customer)
  for lock in locks {
    for roller in lock.rollers { put_in(tab, roller, lock.length) }
  }

  dry(tab)
  expect notes(tab) == List.filled(locks.size, "Just like the picture.")
  expect tab.is_visible("Made in 1 drying") and tab.is_visible(role(:img, "3 of 3 stars"))

  wait(2s)  // The confetti has to land.
  glass = Glass.showing(tab, locks)
  expect_nothing_else(glass, locks)
  for lock in locks {
    for cm in 0..lock.length {
      expect is_hair(glass.color(lock.at(F64(cm) + 0.5)), customer)
    }
  }
}

pub const red = TestColor { r: 200, g: 32, b: 47, a: 255 }

// Each lock's last roller is a quarter turn short, so it strays after all its other bends.
fn short_of_a_turn(lock: Sketch) -> Sketch {
  var rollers = copy lock.rollers
  last = rollers.pop() else return lock
  if last.quarters > 1 { rollers.push(Roller { ..last, quarters: last.quarters - 1 }) }
  Sketch { ..lock, rollers }
}

pub fn open_dried(customer: Customer, locks: [Sketch]) -> BrowserTab {
  tab = open_for(customer)
  rollers = locks.flat_map(it => it.rollers)
  card = json.encode(Card { rollers, dried: rollers, dryings: 1 })
  tab.store(
    :local,
    "set-the-curls",
    "\{\"seated\":\"{customer.name}\",\"cards\":\{\"{customer.id()}\":{card}}}",
  )
  tab.reload()
  tab
}

// How much of a circle 0.9 cm round the point is red, in twelfths.
pub fn red_round(glass: Glass, center: Point) -> Int {
  List
    .filled_by(12, hour => glass.color(center + step(tau * F64(hour) / 12.0, 0.9)))
    .count(it => it == red)
}

// What's written on the tags that hang 28 pixels outside a ring, at any hour of the clock.
pub fn tags_of(glass: Glass, ring: Point) -> List<Text> {
  pixel = 1.0 / glass.pixels_per_cm
  spots = List.filled_by(12, hour => ring + step(tau * F64(hour) / 12.0, 0.9 + 28.0 * pixel))
  spots.filter(it => is_tag_at(glass, it)).map(it => read_tag(glass, it))
}

pub fn is_tag_at(glass: Glass, middle: Point) -> Bool {
  rim = [(-12.0, -8.0), (12.0, -8.0), (-12.0, 8.0), (12.0, 8.0), (-20.0, 0.0), (20.0, 0.0)]
  rim.all(((x, y)) => glass.color(middle + Point { x, y } / glass.pixels_per_cm) == red)
}

pub fn read_tag(glass: Glass, middle: Point) -> Text {
  height = 11.0 / glass.pixels_per_cm
  read(glass, middle, Lettering { height, half_width: 1.7, alphabet: "0123456789cm" }, is_pale)
}

test "the ring, its tag, the pin and the note all say where each lock first strays" {
  set_time_limit(5m)
  customer = bringing(each(titles))
  pictured = picture_of(customer)
  dried = pictured.map(short_of_a_turn)
  tab = open_dried(customer, dried)
  glass = look_closely(tab, pictured + dried)
  for index, lock in pictured {
    last = lock.rollers.last() else {
      expect notes(tab)[index] == "Just like the picture."
        and tab.count(css("#lock-{index} .pin")) == 0
      continue
    }

    cm = last.end() - last.size.cm_per_quarter
    ring = lock.at(F64(cm))
    expect red_round(glass, ring) == 12
    expect tags_of(glass, ring) == ["{cm}cm"]
    expect notes(tab)[index].starts_with("At {cm} cm ")
    expect along_bench(tab, index, lock.length, ".pin")[0].is_near(F64(cm), 0.05)
  }
}

// How far along a lock on the bench the middle of each match is, in centimeters.
fn along_bench(tab: BrowserTab, lock: Int, length: Int, selector: Str) -> List<F64> {
  hair = tab.bounding_box(css("#lock-{lock}"))
  tab.bounding_boxes(css("#lock-{lock} {selector}"))
    .map(it => (it.x + it.width / 2.0 - hair.x) / hair.width * F64(length))
}

test "the ring shows just while its bend is the lock's first stray" {
  set_time_limit(2m)
  dot = bringing("The Big Flip")
  pictured = picture_of(dot)
  overwound = Sketch { ..pictured[2], rollers: [Roller { ..pictured[2].rollers[0], quarters: 3 }] }
  dried = pictured[..2] + [overwound]
  tab = open_dried(dot, dried)

  // In the picture, her right lock's curl ends at 11 cm.
  ring = pictured[2].at(11.0)
  glass = look_closely(tab, pictured + dried)
  expect red_round(glass, ring) == 12 and tags_of(glass, ring) == ["11cm"]

  // A changed lock is rolled up, so the ring is then on the bare picture.
  tab.click("Fix it on lock C")
  wait(1s)
  bare = Glass.showing(tab, pictured)
  expect red_round(bare, ring) == 0
  put_in(tab, Roller { ..Roller.fresh(2, :small), start: 11 }, 14)
  wait(1s)
  expect red_round(bare, ring) == 12 and tags_of(bare, ring) == ["11cm"]
}

test "the bench's rulers and rollers are where their numbers say, on locks of any length" {
  customer = bringing("The Loop-the-Loop")
  locks = picture_of(customer)
  tab = open_dried(customer, locks)
  wait(1s)
  for index, lock in locks {
    numbered = tab.texts(css("#lock-{index} .ruler span")).filter_map(it => it.to_float())
    expect numbered == [0.0, 5.0, 10.0, 15.0, 20.0, F64(lock.length)]
    for i, cm in along_bench(tab, index, lock.length, ".ruler span") {
      expect cm.is_near(numbered[i], 0.05)
    }

    middles = along_bench(tab, index, lock.length, ".roller")
    expect middles.size == lock.rollers.size
    for i, roller in lock.rollers {
      expect middles[i].is_near(F64(roller.start + roller.end()) / 2.0, 0.05)
    }
  }
}
