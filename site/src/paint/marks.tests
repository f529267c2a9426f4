import random
import ../helpers/legible { Seen, expect_legible }
import ../rules/customer { Customer }
import ../rules/customers { customers }
import ../rules/roller { Bend }
import ../rules/walk_in { Level, WalkIn }
import ../rules/walk_in_customer { walk_in_customer }
import ./camera { Camera }
import ./motion { Motion }
import ./scene { LockScene, Scene }
import ./tagging { marks_of }

// The mirror's pixels at 320 by 568, 568 by 320, 360 by 640, 390 by 844 and 1280 by 800.
const mirrors: List<(F64, F64)> = [
  (274.0, 166.0), (243.0, 192.0), (314.0, 198.0), (344.0, 290.0), (524.0, 608.0),
]

// Each lock is as pictured up to its place, and straight from there on.
fn straying_at(customer: Customer, places: [Size]) -> Scene {
  style = customer.style
  Scene {
    looks: customer.looks,
    mood: :aghast,
    picture: style.traces(),
    shows_picture: true,
    locks: List.filled_by(places.size, lock => {
      (shape, place) = (style.shape(lock), places[lock])
      LockScene {
        root: style.roots[lock],
        shape: shape[..place] + List.filled(shape.size - place, Bend.straight),
        is_out: true,
        stray: place,
      }
    }),
    rollers: [],
    selected: none,
  }
}

// Where each lock strays if it has no rollers, or at its root if it has no curl.
fn first_curls(customer: Customer) -> List<Size> {
  List.filled_by(
    customer.style.roots.size,
    lock => customer.style.shape(lock).find_where(it => it != :straight) else 0,
  )
}

fn any_places(customer: Customer, edit draws: random.Rng) -> List<Size> {
  List.filled_by(customer.style.roots.size, lock => draws.below(customer.style.shape(lock).size))
}

// Expects every ring in its place and every tag legible, in each mirror, and counts the missing
// tags.
fn left_out(scene: Scene) -> Int {
  bounds = Motion.at_rest(scene).bounds()
  var missing = 0
  for (width, height) in mirrors {
    camera = Camera.fitting(bounds, width, height)
    marks = marks_of(scene, camera)
    shown = List.filled_by(scene.locks.size, it => it).filter(it => scene.shows(it))
    expect marks.map(it => some(it.place)) == shown.map(it => scene.locks[it].stray)
    seen = marks.map(it => Seen { ring: camera.pixel(it.ring_cm), tag: it.tag })
    expect_legible(seen, 0.9 * camera.scale, camera.size)
    missing += marks.count(it => it.tag is none)
  }

  missing
}

test "the nine customers keep all their tags, wherever their locks stray" {
  set_time_limit(2m)
  customer = customers[each(0..customers.size)]
  expect left_out(straying_at(customer, first_curls(customer))) == 0
  expect left_out(straying_at(customer, first_curls(customer).map(_ => 0))) == 0
  var draws = random.new(1)
  for _ in 0..20 {
    expect left_out(straying_at(customer, any_places(customer, edit draws))) == 0
  }
}

test "a walk-in's tags are legible, with no rollers or wherever her locks stray" {
  set_time_limit(2m)
  level = each(Level.all)
  var draws = random.new(2)
  for number in 1..=50 {
    customer = walk_in_customer(WalkIn { level, number })
    expect left_out(straying_at(customer, first_curls(customer))) == 0
    expect left_out(straying_at(customer, any_places(customer, edit draws))) == 0
  }
}

test "a close look always has its tag" {
  set_time_limit(2m)
  customer = customers[each(0..customers.size)]
  for lock in 0..customer.style.roots.size {
    for place in 0..customer.style.shape(lock).size {
      places: List<Size> =
        List.filled_by(customer.style.roots.size, it => if it == lock { place } else { 0 })
      expect left_out(Scene { ..straying_at(customer, places), close_look: lock }) == 0
    }
  }
}
