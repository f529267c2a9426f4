// The locks keep still while a roller is dragged.
import test_tabs { BoundingBox, BrowserTab, css }
import ./playing { dry, open_device, rollers }

with test_tabs

fn locks(tab: BrowserTab) -> List<BoundingBox> { tab.bounding_boxes(css(".hair")) }

// A mouse or a finger.
data Hand { tab: BrowserTab, is_finger: Bool }

fn Hand.press(self, target: Str, x: F64, y: F64) {
  if @is_finger { return @tab.finger_down(target, x, y) }
  @tab.point_at(target, x, y)
  @tab.pointer_down()
}

// The point is in the window, so it stays put if the page moves.
fn Hand.move_to(self, x: F64, y: F64) {
  page = @tab.bounding_box(css(".salon"))
  if @is_finger {
    @tab.finger_move(css(".salon"), x - page.x, y - page.y)
  } else {
    @tab.point_at(css(".salon"), x - page.x, y - page.y)
  }
}

fn Hand.let_go(self) {
  if @is_finger { @tab.finger_up() } else { @tab.pointer_up() }
}

test "after a drying, a roller from the cart can be dropped on a ruler's numbers" {
  set_time_limit(2m)
  (id, width, height, is_finger) =
    each(("Mrs. Pekoe", 1024, 768, false), ("Ramona", 820, 1180, true))
  moves = each(1..=4)
  tab = open_device(width, height, id, has_touch: is_finger)
  dry(tab)
  (hand, before) = (Hand { tab, is_finger }, locks(tab))
  five = tab.bounding_box(css("#lock-0 .ruler span", text: "5"))
  hand.press(css(".tray", showing: "Jumbo"), 20.0, 20.0)
  for pixels in 0..=moves {
    hand.move_to(five.x + five.width / 2.0 + F64(pixels), five.y + five.height / 2.0)
    expect locks(tab) == before
  }

  hand.let_go()
  expect rollers(tab, 0) == ["Jumbo roller on lock A, 3 to 7 cm, 1 quarter turn clockwise"]
}
