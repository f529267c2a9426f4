// Dragging a roller, from the cart or along its lock. Each move is only a preview, so a drag can be
// called off.
import ./pointing
import ./rules/roller { Roller }
import ./salon

// `index` is none for a roller that has just come off the cart, and `grip` is how many centimeters
// along the roller it's held.
data Hold { pointer: Int, index: Size?, roller: Roller, grip: F64 }

var hold: Hold? = none

// Where in the window a roller is, while it's on its way from the cart to the hair.
pub var carried_at: (F64, F64)? = none

pub live is_under_way = @hold is not none

pub fn start(event: PointerEvent, index: Size?, roller: Roller, grip: F64) {
  @hold = Hold { pointer: event.id, index, roller, grip }
}

pub fn slide(event: PointerEvent, lock: Size) {
  held = held_by(event) else return
  aim = (pointing.distance_along(lock, event) - held.grip).round().to_int_clamped(-99, 99)
  salon.preview_placing(held.index, Roller { ..held.roller, lock }, aim)
}

// A roller from the cart snaps to whichever lock it's over.
pub fn carry(event: PointerEvent) {
  if held_by(event) is none { return }
  if pointing.lock_beneath(event) is some(lock) {
    @carried_at = none
    return slide(event, lock)
  }

  @carried_at = (event.client_x, event.client_y)
  salon.drop_preview(none)
}

pub fn let_go(event: PointerEvent) {
  if held_by(event) is none { return }
  @hold = none
  @carried_at = none
  salon.keep()
}

// The browser takes a finger away when it starts to scroll.
pub fn interrupt(event: PointerEvent) {
  if held_by(event) is not none { cancel() }
}

pub fn cancel() {
  held = @hold.take() else return
  @carried_at = none
  salon.drop_preview(held.index)
}

// A button that's let go in another window may never be reported.
task cancel_on_blur {
  loop {
    await Window.wait_for(["blur"])
    cancel()
  }
}

// A second finger doesn't get to move what the first one holds.
fn held_by(event: PointerEvent) -> Hold? {
  held = try @hold
  if held.pointer == event.id { held } else { none }
}
