// What a press of a mouse or a finger does. One on the cart comes to `press_cart` first, and every
// one then comes to `press_page`. If it takes hold of a roller, drag.stet has the rest.
import ./choice
import ./double_press
import ./drag
import ./pointing
import ./rules/roller { RollerSize }
import ./salon
import ./taps

pub fn press_cart(event: PointerEvent, size: RollerSize) {
  if not can_take_hold(event) { return }
  choice.choose(size)
  salon.select(none)
  drag.start(event, none, choice.fresh_roller(0), F64(size.cm_per_quarter) / 2.0)
}

pub fn press_page(event: PointerEvent) {
  pressed = pointing.lock_pressed(event)
  if pressed is some(lock) { press_lock(event, lock) }

  // A press on a lock, or one that holds a roller, isn't to press any button as well.
  if pressed is not none or drag.is_under_way { taps.drop_click(event) } else { taps.allow_click() }
  double_press.note(event)
}

// A press on a roller takes hold of it, and a press on bare hair puts a new one there.
fn press_lock(event: PointerEvent, lock: Size) {
  pointing.capture(lock, event)
  if not can_take_hold(event) { return }
  along = pointing.distance_along(lock, event)
  match salon.setting.roller_at(lock, along.floor().to_int_clamped()) {
    some(index) => {
      roller = salon.setting.rollers[index]
      drag.start(event, index, roller, along - F64(roller.start))
    }
    none => drag.start(event, none, choice.fresh_roller(lock), 0.5)
  }

  drag.slide(event, lock)
}

// On a Mac, a press with Ctrl opens a menu, and the button's release is never reported.
fn can_take_hold(event: PointerEvent) -> Bool {
  event.button == 0
    and not event.ctrl
    and not salon.is_busy
    and not double_press.is_second_half(event)
}

// A long press may give the focus to a roller that's beside the one that's held.
pub fn select(index: Size) {
  if not drag.is_under_way { salon.select(index) }
}
