// Picking up rollers, and dragging them with a mouse or a finger.
import browser
import page
import ./pointing
import ./rules/roller { Roller, RollerSize }
import ./salon

// `index` is none for a roller that has just come off the cart, and `grip` is how many centimeters
// along the roller it's held. Each move is only a preview, so a drag can be called off.
data Drag { pointer: Int, index: Size?, roller: Roller, grip: F64, tools_height: F64 }

var drag: Drag? = none

const double_press_ms = 500.0
const double_press_pixels = 16.0

data Press { x: F64, y: F64, time_ms: F64 }

// The latest press, unless it took hold of a roller.
var press_elsewhere: Press? = none

// The element that heard the latest press, if that was on a lock or took a roller from the cart.
var touched: Element? = none

var choice = RollerSize.large

// The size that the next roller will be. Not every customer's cart has every size.
pub live chosen_size = if is_stocked(@choice) {
  @choice
} else {
  RollerSize.all.last_where(size => is_stocked(size)) else @choice
}

fn is_stocked(size: RollerSize) -> Bool { salon.setting.cart.stock(size) > 0 }

// Where in the window a roller is, while it's on its way from the cart to the hair.
pub var carried_at: (F64, F64)? = none

pub live is_dragging = @drag is not none

// During a drag, the tools keep the room that they had when it began, so that no lock moves.
pub live room_for_tools: F64? = @drag?.tools_height

// Nothing else may change the rollers during a drag, under the dryer or once the style is made.
pub live is_busy = @is_dragging or not salon.can_edit

pub fn choose(size: RollerSize) { @choice = size }

fn fresh_roller(lock: Size) -> Roller { Roller.fresh(lock, @chosen_size) }

// Adds a roller just past the lock's last one, for those who use a keyboard.
pub fn add_to(lock: Size) {
  if @is_busy { return }
  aim = salon.setting.rollers.filter(it => it.lock == lock).map(it => it.end()).max() else 0
  salon.preview_placing(none, fresh_roller(lock), aim)
  salon.keep()
}

// The page calls this for every press, after the cart has had it.
pub fn press_page(event: PointerEvent) {
  pressed = pointing.lock_pressed(event)
  if pressed is some(lock) {
    pointing.capture(lock, event)
    press_lock(event, lock)
  }

  is_spent = pressed is not none or @is_dragging
  @touched = if is_spent { browser.event_of(event.handle)?.target?.as<Element>() } else { none }
  note_press(event)
}

// A tap ends in a click on whatever is near the finger by then, which may be another roller, or a
// tool that has just come up. The page can't listen for its end, since the element may have gone.
task drop_click {
  restart on @touched

  element = @touched else return
  element.on_touchend(end => end.prevent_default())
  await sleep(forever)
}

// A press doesn't leave a dialog, so each of those calls this too.
pub fn note_press(event: PointerEvent) {
  @press_elsewhere = if @is_dragging {
    none
  } else {
    Press { x: event.client_x, y: event.client_y, time_ms: event.time_stamp }
  }
}

// The first half of a double click may uncover a lock, as it does when it closes the book.
fn ends_double_press(event: PointerEvent) -> Bool {
  first = @press_elsewhere else return false
  event.time_stamp - first.time_ms < double_press_ms
    and (event.client_x - first.x).hypot(event.client_y - first.y) < double_press_pixels
}

// On a Mac, a press with Ctrl opens a menu, and the button's release is never reported.
fn can_start(event: PointerEvent) -> Bool {
  event.button == 0 and not event.ctrl and not @is_busy and not ends_double_press(event)
}

fn start(event: PointerEvent, index: Size?, roller: Roller, grip: F64) {
  tools = page.rect(".tools") else panic("the tools are always on the page")
  @drag = Drag { pointer: event.id, index, roller, grip, tools_height: tools.height }
}

// A press on a roller takes hold of it, and a press on bare hair puts a new one there.
fn press_lock(event: PointerEvent, lock: Size) {
  if not can_start(event) { return }
  along = pointing.distance_along(lock, event)
  index = salon.setting.roller_at(lock, along.floor().to_int_clamped())
  roller = if index is some(i) { salon.setting.rollers[i] } else { fresh_roller(lock) }
  start(event, index, roller, if index is none { 0.5 } else { along - F64(roller.start) })
  slide(event, lock)
}

// A long press may give the focus to a roller that's beside the one that's held.
pub fn select(index: Size) {
  if not @is_dragging { salon.select(index) }
}

pub fn press_cart(event: PointerEvent, size: RollerSize) {
  if not can_start(event) { return }
  choose(size)
  salon.select(none)
  start(event, none, fresh_roller(0), F64(size.cm_per_quarter) / 2.0)
}

pub fn slide(event: PointerEvent, lock: Size) {
  held = drag_by(event) else return
  aim = (pointing.distance_along(lock, event) - held.grip).round().to_int_clamped(-99, 99)
  salon.preview_placing(held.index, Roller { ..held.roller, lock }, aim)
}

// A roller from the cart snaps to whichever lock it's over.
pub fn carry(event: PointerEvent) {
  if drag_by(event) is none { return }
  if pointing.lock_beneath(event) is some(lock) {
    @carried_at = none
    return slide(event, lock)
  }

  @carried_at = (event.client_x, event.client_y)
  salon.drop_preview(none)
}

pub fn let_go(event: PointerEvent) {
  if drag_by(event) is none { return }
  @drag = none
  @carried_at = none
  salon.keep()
}

// The browser takes a finger away when it starts to scroll.
pub fn interrupt(event: PointerEvent) {
  if drag_by(event) is not none { cancel_drag() }
}

pub fn cancel_drag() {
  held = @drag.take() else return
  @carried_at = none
  salon.drop_preview(held.index)
}

// A button that's let go in another window may never be reported.
task cancel_on_blur {
  loop {
    await Window.wait_for(["blur"])
    cancel_drag()
  }
}

// A second finger doesn't get to move what the first one holds.
fn drag_by(event: PointerEvent) -> Drag? {
  held = try @drag
  if held.pointer == event.id { held } else { none }
}
