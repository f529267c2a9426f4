// The first half of a double press may uncover a lock, as it does when it closes the book. The
// second half isn't meant for that lock.
import ./drag

const within_ms = 500.0
const within_pixels = 16.0

data Press { x: F64, y: F64, time_ms: F64 }

// The latest press, unless it took hold of a roller, since quick presses on the hair all count.
var first_half: Press? = none

// The page calls this once it has dealt with a press. So does each dialog, since a press doesn't
// leave one.
pub fn note(event: PointerEvent) {
  @first_half = if drag.is_under_way {
    none
  } else {
    Press { x: event.client_x, y: event.client_y, time_ms: event.time_stamp }
  }
}

pub fn is_second_half(event: PointerEvent) -> Bool {
  first = @first_half else return false
  event.time_stamp - first.time_ms < within_ms
    and (event.client_x - first.x).hypot(event.client_y - first.y) < within_pixels
}
