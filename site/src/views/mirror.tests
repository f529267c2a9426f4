import test_tabs { BrowserTab, css, role, wait }
import ../helpers/opening { open_salon, write_save }
import ../helpers/playing {
  click_along, dry, rollers, set_dots_hair, set_dots_left, set_dots_right, set_dots_top,
}
import ../paint/camera { Bounds, Camera, bounds_around }
import ../rules/curve { Point, steps_per_cm }
import ../rules/inventing { invent }
import ../rules/walk_in { Level, WalkIn }

with test_tabs

// These were worked out by hand. Dot's side locks reach 9.58 cm from the middle, and her top one
// rises 8.37 cm, to which the camera adds 1.7 cm.
const dots_view = Bounds { left: -11.28, top: -10.07, right: 11.28, bottom: 8.0 }

// Halfway between the notches at 11 and 12 cm on her side locks, and at 7 and 8 cm on her top one.
const left_flip = Point { x: -8.81, y: 0.19 }
const right_flip = Point { x: 8.81, y: 0.19 }
const top_curl = Point { x: 2.45, y: -7.59 }

// What's on a canvas at a point that's given in centimeters from the middle of the head.
fn seen_at(tab: BrowserTab, point: Point, canvas: Str = "#mirror") -> Text {
  box = tab.bounding_box(css(canvas))
  pixel = Camera.fitting(dots_view, box.width, box.height).pixel(point)
  color = tab.color_at(css(canvas), pixel.x, pixel.y)
  if color.a == 0 { return "glass" }
  if (color.r, color.g, color.b) == (200, 32, 47) { return "mark" }
  if color.r > 180 and color.b < 130 and color.r > color.g + 60 { return "hair" }
  if (color.r, color.g, color.b) == (58, 31, 71) {
    "picture"
  } else {
    "{color.r} {color.g} {color.b}"
  }
}

test "the mirror shows the picture until the hair is dried, and then the hair in its place" {
  tab = open_salon()
  set_dots_hair(tab)
  wait(500ms)
  expect seen_at(tab, left_flip) == "picture" and seen_at(tab, right_flip) == "picture"
  dry(tab)
  expect [left_flip, top_curl, right_flip].map(it => seen_at(tab, it)) == ["hair", "hair", "hair"]
}

test "a roller that's wound the wrong way swings its lock off the picture" {
  tab = open_salon()
  set_dots_left(tab)
  set_dots_right(tab)
  set_dots_top(tab)
  tab.click("Counterclockwise")
  other_side = Point { ..top_curl, x: -top_curl.x }
  dry(tab)
  expect seen_at(tab, top_curl) == "picture" and seen_at(tab, other_side) == "hair"

  // The curl begins 4 cm above her scalp, and the ring round that place is 0.9 cm in radius.
  expect seen_at(tab, Point { y: -7.1 + 0.9 }) == "mark"

  // Changing that lock rolls it up again, and leaves the others out.
  click_along(tab, 1, 10, 5.0)
  tab.click("2 quarter turns")
  wait(2s)
  expect seen_at(tab, other_side) == "glass" and seen_at(tab, left_flip) == "hair"
}

test "nothing can be changed under the dryer" {
  tab = open_salon()
  tab.click("Dry it")
  click_along(tab, 0, 14, 2.0)
  expect tab.is_disabled("Drying…") and rollers(tab, 0).is_empty()
  wait(2s)
  click_along(tab, 0, 14, 2.0)
  expect rollers(tab, 0).size == 1
}

test "a peek shows the curls before they're dry, and costs a star for good" {
  tab = open_salon()
  set_dots_hair(tab)
  expect tab.is_visible("costs a star")
  tab.click("Peek")
  wait(3s)
  expect seen_at(tab, top_curl) == "hair" and playing.notes(tab).is_empty()

  // Sliding the top roller 2 cm toward the root brings its whole curl down with it.
  click_along(tab, 1, 10, 5.0)
  for _ in 0..2 { tab.click("Slide toward the root") }
  wait(3s)
  expect seen_at(tab, top_curl + Point { y: 2.0 }) == "hair" and seen_at(tab, top_curl) == "picture"

  tab.click("Peek")
  wait(2s)
  expect seen_at(tab, left_flip) == "picture"
  tab.reload()
  expect tab.is_visible(role(:img, "2 of 3 stars")) and tab.is_visible("free now")
}

test "the picture outlines a roller's stretch in that roller's color" {
  tab = open_salon()
  playing.choose(tab, "Medium")
  click_along(tab, 1, 10, 1.5)
  wait(1s)

  // The top lock runs straight up from 3.1 cm, and its edge is about 0.62 cm from its middle.
  expect [0.5, 2.0, 3.5].map(cm => seen_at(tab, Point { x: 0.62, y: -3.1 - cm }) == "127 211 247")
    == [false, true, false]
}

test "with reduced motion, the curls are simply there when the dryer lifts" {
  tab = open_salon()
  tab.set_reduced_motion(true)
  set_dots_hair(tab)
  tab.click("Dry it")
  wait(2100ms)
  expect seen_at(tab, left_flip) == "hair"
}

test "a peek doesn't carry over to the next customer" {
  tab = open_salon()
  playing.seat(tab, "The Sweetheart")
  tab.click("Peek")
  playing.seat(tab, "The Big Flip")
  wait(2s)
  expect seen_at(tab, Point { y: -4.6 }) == "picture" and tab.is_visible("costs a star")
}

test "the book has the same picture as the mirror" {
  tab = open_salon()
  tab.click("Customers")
  wait(1s)
  other_side = Point { ..top_curl, x: -top_curl.x }
  seen = [left_flip, top_curl, right_flip, other_side].map(
    it => seen_at(tab, it, canvas: ".book li:first-child canvas")
  )
  expect seen == ["picture", "picture", "picture", "glass"]
}

fn has_silhouette(tab: BrowserTab, walk_in: WalkIn) -> Bool {
  (canvas, locks) =
    (css(".book li:nth-child({10 + Int(walk_in.level)}) canvas"), invent(walk_in).traces())
  box = tab.bounding_box(canvas)
  camera = Camera.fitting(bounds_around(locks), box.width, box.height)
  points = locks.flat_map(poses => List.filled_by(9, cm => poses[cm * steps_per_cm].at))
  points.map(it => camera.pixel(it)).all(it => tab.color_at(canvas, it.x, it.y).a == 255)
}

test "a level's card has its walk-in's picture, and the next one's once another tab serves her" {
  set_time_limit(2m)
  tab = open_salon()
  tab.click("Customers")
  wait(1s)
  expect Level.all.all(level => has_silhouette(tab, WalkIn { level, number: 1 }))
  write_save(tab, `{"stars":{"walk-in easy-1":3}}`)
  wait(1s)
  expect has_silhouette(tab, WalkIn { level: :easy, number: 2 })
  expect not has_silhouette(tab, WalkIn { level: :easy, number: 1 })
}
