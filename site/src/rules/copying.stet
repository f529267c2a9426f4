// Copying a lock's rollers across to the other side of the head.
import ./roller { Roller, RollerSize }
import ./setting { Setting }

pub type CopyRefusal = too_short | too_few(RollerSize)

// The lock that's as far from one side as this is from the other. A middle lock has none.
pub fn opposite_lock(setting: Setting, lock: Size) -> Size? {
  require lock < setting.lengths.size

  other = setting.lengths.size - 1 - lock
  if other == lock { none } else { other }
}

// The same hair, with the mirror images of one lock's rollers in place of another lock's own.
pub fn copied_across(setting: Setting, from: Size, to: Size) -> Setting {
  own = setting.rollers.filter(it => it.lock == to)
  images = setting.rollers.filter(it => it.lock == from).map(it => image_on(to, it))

  // Putting the same rollers in again would change their order, which Undo would take for a step.
  if own.all(it => images.has(it)) and images.all(it => own.has(it)) { return setting }

  if not images.all(it => setting.is_long_enough(it)) { fail CopyRefusal.too_short }
  cleared = setting.without(own)
  for size in RollerSize.all {
    if images.count(it => it.size == size) > cleared.left_on_cart(size) {
      fail CopyRefusal.too_few(size)
    }
  }

  setting.exchanged(own, images) catch _ { panic("the copies fit, and the cart has them") }
}

fn image_on(lock: Size, roller: Roller) -> Roller {
  Roller { ..roller, lock, winding: roller.winding.opposite() }
}
