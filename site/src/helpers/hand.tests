// A mouse or a finger at a point in the window, which stays put if the page moves.
import test_tabs { BrowserTab, css, wait }

pub data Hand { tab: BrowserTab, is_finger: Bool }

pub fn finger_on(tab: BrowserTab) -> Hand { Hand { tab, is_finger: true } }
pub fn mouse_on(tab: BrowserTab) -> Hand { Hand { tab, is_finger: false } }

// Presses and lets go. This fails unless some part of `layer` is on top at that point.
pub fn Hand.press(self, x: F64, y: F64, layer: Str = ".salon", held_for: Duration = 0ms) {
  @hold(x, y, layer: layer)
  wait(held_for)
  @let_go()
}

pub fn Hand.hold(self, x: F64, y: F64, layer: Str = ".salon") {
  box = @tab.bounding_box(css(layer))
  if @is_finger { return @tab.finger_down(css(layer), x - box.x, y - box.y) }
  @tab.point_at(css(layer), x - box.x, y - box.y)
  @tab.pointer_down()
}

pub fn Hand.move_to(self, x: F64, y: F64) {
  page = @tab.bounding_box(css(".salon"))
  if @is_finger {
    @tab.finger_move(css(".salon"), x - page.x, y - page.y)
  } else {
    @tab.point_at(css(".salon"), x - page.x, y - page.y)
  }
}

pub fn Hand.let_go(self) {
  if @is_finger { @tab.finger_up() } else { @tab.pointer_up() }
}
