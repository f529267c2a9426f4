// Copying a lock's rollers across to the other side of the head.
import ./roller { Roller, RollerSize, are_apart }
import ./setting { Setting }

part proofs/copying

pub type CopyRefusal = too_short | too_few(RollerSize)

// The lock that's as far from one side as this is from the other. A middle lock has none.
pub fn opposite_lock(setting: Setting, lock: Size) -> Size? {
  require lock < setting.lengths.size
  claim (result is none) == (2 * lock + 1 == setting.lengths.size)
  claim if result is some(other) { lock + other + 1 == setting.lengths.size }

  other = setting.lengths.size - 1 - lock
  if other == lock { none } else { other }
}

// The same hair, with the mirror images of one lock's rollers in place of another lock's own.
pub fn copied_across(setting: Setting, from: Size, to: Size) -> Setting {
  require from < setting.lengths.size and to < setting.lengths.size
  claim never panics
  claim terminates

  // The other lock has each of this one's rollers, wound the other way, and nothing else.
  claim if succeeds {
    every roller in setting.rollers {
      if roller.lock == from {
        result.rollers.any(it => it.lock == to and mirrors(it, roller))
      }
    }
  }

  claim if succeeds {
    every roller in result.rollers {
      if roller.lock == to {
        setting.rollers.any(it => it.lock == from and mirrors(roller, it))
      }
    }
  }

  // No other lock gains, loses or changes a roller.
  claim if succeeds {
    result.has_same_kit(setting)
      and result.rollers.filter(it => it.lock != to) == setting.rollers.filter(it => it.lock != to)
  }

  // If it leaves the same rollers in, it leaves them in the same order.
  claim if succeeds {
    if result.rollers.all(it => setting.rollers.has(it))
        and setting.rollers.all(it => result.rollers.has(it)) {
      result == setting
    }
  }

  // It's refused only for a reason that's true.
  claim if fails CopyRefusal.too_short {
    setting.rollers.any(it => it.lock == from and it.end() > setting.lengths[to])
  }

  claim if fails CopyRefusal.too_few(size) {
    setting.rollers.count(it => it.size == size and it.lock == from)
        + setting.rollers.count(it => it.size == size and it.lock != to)
      > setting.cart.stock(size)
  }

  own = setting.rollers.filter(it => it.lock == to)
  images = setting.rollers.filter(it => it.lock == from).map(it => image_on(to, it))

  // Putting the same rollers in again would change their order, which Undo would take for a step.
  if own.all(it => images.has(it)) and images.all(it => own.has(it)) { return setting }

  if not images.all(it => setting.is_long_enough(it)) { fail CopyRefusal.too_short }
  cleared = setting.without(own)
  prove cleared.rollers == setting.rollers.filter(it => it.lock != to)
  short = RollerSize.all.first_where(size => {
    images.count(it => it.size == size) > cleared.left_on_cart(size)
  })

  if short is some(size) {
    prove images.count(it => it.size == size)
      == setting.rollers.count(it => it.size == size and it.lock == from)
    prove cleared.rollers.count(it => it.size == size)
      == setting.rollers.count(it => it.size == size and it.lock != to)
    fail CopyRefusal.too_few(size)
  }

  // The copies are apart because their originals are.
  prove are_apart(setting.rollers.filter(it => it.lock == from))
  prove are_apart(images)
  prove setting.can_exchange(own, images)
  proof changes_just_that_lock(setting.rollers, to, images)
  setting.exchanged(own, images) catch _ { panic("the copies fit, and the cart has them") }
}

fn image_on(lock: Size, roller: Roller) -> Roller {
  Roller { ..roller, lock, winding: roller.winding.opposite() }
}

spec fn mirrors(image: Roller, roller: Roller) -> Bool {
  image.start == roller.start
    and image.size == roller.size
    and image.quarters == roller.quarters
    and image.winding != roller.winding
}
