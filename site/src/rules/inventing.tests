// Each of these goes through all of a level's walk-ins, and judges them by their pictures alone.
import codec
import sha256
import ../helpers/sketch { Sketch, sketch }
import ../paint/camera { Bounds, Camera, bounds_around, bounds_of_lock }
import ./curve { Point }
import ./customers { customers }
import ./proofs/mending { follow }
import ./roller { Bend }
import ./studio { encode }
import ./visit { Visit }

fn styles_of(level: Level) -> List<Style> {
  List.filled_by(999, index => invent(WalkIn { level, number: index + 1 }))
}

fn shapes_of(style: Style) -> List<List<Bend>> {
  List.filled_by(style.roots.size, lock => style.shape(lock))
}

fn sketches_of(style: Style) -> List<Sketch> { sketch(style.roots, style.make()) }

// `is_joined` is true if another curl ends just where this one starts.
data Stretch { size: RollerSize, cm: Int, is_joined: Bool }

fn curls_in(shape: [Bend]) -> List<Stretch> {
  var curls = List<Stretch>(), before = Bend.straight
  for bend in shape {
    if bend is :curl(size, _) {
      if bend != before {
        curls.push(Stretch { size, cm: 0, is_joined: before != :straight })
      }

      curls[curls.size - 1].cm += 1
    }

    before = bend
  }

  curls
}

test "every walk-in has her level's locks, curls and spare rollers" {
  set_time_limit(2m)
  (level, locks, fewest, most, spares) =
    each((Level.easy, 3, 1, 2, 0), (Level.tricky, 4, 2, 2, 2), (Level.outrageous, 5, 2, 3, 4))
  for style in styles_of(level) {
    shapes = shapes_of(style)
    expect shapes.size == locks
    expect shapes.all(it => 10 <= it.size <= 24 and fewest <= curls_in(it).size <= most)

    curls = shapes.flat_map(it => curls_in(it))
    left_over = RollerSize.all.map(size => {
      needed =
        curls.filter(it => it.size == size).sum(it => it.cm.ceil_div(4 * size.cm_per_quarter))
      style.blank().cart.stock(size) - needed
    })

    expect left_over.all(it => it >= 0) and left_over.sum() == spares

    if level == :easy { expect not curls.any(it => it.is_joined) }
    if level == :outrageous {
      expect curls.any(it => it.is_joined) and Set.of(curls.map(it => it.size)).size == 4
    }
  }
}

test "Dry it and Fix it finish every walk-in, and leave just her spare rollers on the cart" {
  set_time_limit(2m)
  level = each(Level.all)
  for style in styles_of(level) {
    visit = follow(Visit(style))
    expect visit.is_finished()
    expect RollerSize.all.sum(size => visit.setting.left_on_cart(size)) == level.spares
  }
}

fn gap(point: Point, line: [Point]) -> F64 {
  var least = F64.infinity()
  for other in line {
    apart = other - point
    least = min(least, apart.x * apart.x + apart.y * apart.y)
  }

  least.sqrt()
}

// A sketch's points are a tenth of a centimeter apart, so no hair is over 0.05 cm from one.
test "the middle lines of every walk-in's locks stay 1.5 cm apart" {
  set_time_limit(5m)
  for style in styles_of(each(Level.all)) {
    lines = sketches_of(style).map(it => it.points())
    for lock, line in lines {
      for other in lines[..lock] { expect line.all(it => gap(it, other) >= 1.6) }
    }
  }
}

fn oval(x: F64, y: F64, half_width: F64, half_height: F64) -> List<Point> {
  List.filled_by(90, step => {
    angle = F64(4 * step).to_radians()
    Point { x: x + half_width * angle.cos(), y: y + half_height * angle.sin() }
  })
}

// The edges of the face, the right ear and its earring, as paint/portrait.stet has them.
fn face() -> List<Point> {
  oval(0.0, 1.0, 2.45, 2.75) + oval(2.45, 1.3, 0.4, 0.55) + oval(2.55, 2.05, 0.25, 0.25)
}

// The cape's right shoulder, and the top of its collar.
fn cape() -> List<Point> {
  shoulder = List.filled_by(51, step => {
    (t, u) = (F64(step) / 50.0, 1.0 - F64(step) / 50.0)
    Point { x: 1.0, y: 4.7 } * (u * u * u)
      + Point { x: 4.0, y: 5.2 } * (3.0 * u * u * t)
      + Point { x: 5.2, y: 6.0 } * (3.0 * u * t * t)
      + Point { x: 5.8, y: 9.5 } * (t * t * t)
  })

  shoulder + [Point { x: 1.05, y: 4.4 }]
}

// Hair is at most 0.66 cm from its middle line.
test "no walk-in's lock touches itself, the face or the cape" {
  set_time_limit(5m)
  edges = face() + cape()
  for style in styles_of(each(Level.all)) {
    for lock in sketches_of(style) {
      line = lock.points()
      for tenths, point in line {
        // The tightest curl takes 2 cm to turn back.
        if tenths >= 30 { expect gap(point, line[..=tenths - 30]) > 1.4 }

        on_the_right = Point { ..point, x: point.x.abs() }
        expect gap(on_the_right, edges) > 0.75 and point.y < 9.5
      }
    }
  }
}

fn are_mirrored(left: Sketch, right: Sketch) -> Bool {
  image = right.points().map(it => Point { ..it, x: -it.x })
  left.length == right.length and left.points().all(it => gap(it, image) < 0.001)
}

test "left and right are mirror images on odd numbers, and no pair is on even ones" {
  set_time_limit(5m)
  for index, style in styles_of(each(Level.all)) {
    locks = sketches_of(style)
    for lock in 0..locks.size / 2 {
      expect are_mirrored(locks[lock], locks[locks.size - 1 - lock]) == ((index + 1) % 2 == 1)
    }
  }
}

test "no two walk-ins have the same bends, even leaving aside where their locks grow" {
  set_time_limit(2m)
  expect Set.of(Level.all.flat_map(styles_of).map(shapes_of)).size == 2997
}

fn notches_of(style: Style) -> List<Point> {
  sketches_of(style).flat_map(lock => List.filled_by(lock.length, cm => lock.at(F64(cm + 1))))
}

test "of two neighbors' hair, over a third is nowhere near the other's" {
  set_time_limit(2m)
  pictures = styles_of(each(Level.all)).map(notches_of)
  for index in 1..pictures.size {
    (one, next) = (pictures[index - 1], pictures[index])
    apart = one.count(it => gap(it, next) > 1.0) + next.count(it => gap(it, one) > 1.0)
    expect 3 * apart > one.size + next.size
  }
}

// These are the pixels that the mirror has on a phone of 360 by 640.
fn on_a_phone(bounds: Bounds) -> F64 { Camera.fitting(bounds, 314.0, 198.0).scale }

test "on a phone, no walk-in is drawn smaller than Medusa, and a close look is half as large again" {
  set_time_limit(2m)
  medusa = on_a_phone(bounds_around(customers[8].style.traces()))
  for style in styles_of(each(Level.all)) {
    expect on_a_phone(bounds_around(style.traces())) >= medusa
    expect style.traces().all(it => on_a_phone(bounds_of_lock(it)) >= 1.5 * medusa)
  }
}

// If this fails, links that have been sent and rollers that have been saved no longer fit.
test "every walk-in keeps the picture and the cart that she was first given" {
  set_time_limit(2m)
  var hash = sha256.Sha256()
  for style in Level.all.flat_map(styles_of) {
    made = style.make()
    for lock, root in style.roots {
      hash.add("{root.around} {root.heading} {made.lengths[lock]} ")
    }

    for size in RollerSize.all { hash.add("{made.cart.stock(size)} ") }
    hash.add(encode(made.rollers))
  }

  expect codec.hex(hash.digest()[..8]) == "1db330d56866f613"
}
