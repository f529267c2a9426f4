// Which lock on the bench a pointer is at, and how far along it.
import browser
import page
import ./salon

// A press goes to what's on top, so a lock that's behind the tools doesn't get it. It goes by its
// place, since a browser sends a finger's press to any button that's near.
pub fn lock_pressed(event: PointerEvent) -> Size? {
  on_top = try document.element_from_point(event.client_x, event.client_y)
  first_lock(hair => on_top.closest(hair) is not none)
}

// A roller that's carried goes to the lock that it's over, whatever lies between them.
pub fn lock_beneath(event: PointerEvent) -> Size? {
  pointer = page.Rect { x: event.client_x, y: event.client_y, width: 1.0, height: 1.0 }
  first_lock(hair => page.rect(hair) is some(box) and box.overlaps(pointer))
}

// This is in centimeters from the root, and may be beyond either end.
pub fn distance_along(lock: Size, event: PointerEvent) -> F64 {
  box = page.rect(hair_of(lock)) else panic("every lock is on the bench")
  (event.client_x - box.x) / box.width * F64(salon.setting.lengths[lock])
}

// The lock then hears this pointer's moves and its release, wherever they are.
pub fn capture(lock: Size, event: PointerEvent) {
  hair = document.query_selector(hair_of(lock)) else panic("every lock is on the bench")
  hair.set_pointer_capture(event.id)
}

fn first_lock(is_at: fn(Str) -> Bool) -> Size? {
  for lock in 0..salon.setting.lengths.size {
    if is_at(hair_of(lock)) { return lock }
  }

  none
}

// The selector for a lock's hair, with its ruler and its rollers.
fn hair_of(lock: Size) -> Text { "#lock-{lock}" }
