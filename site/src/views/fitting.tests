// The page on small screens.
import test_tabs { BrowserTab, css }
import ../playing { open_device, rollers, scroll_to }

with test_tabs

// This fails if anything else is at the target's middle.
fn tap_middle(tab: BrowserTab, target: Str) {
  box = tab.bounding_box(target)
  tab.finger_down(target, box.width / 2.0, box.height / 2.0)
  tab.finger_up()
}

test "on a small phone, the tools, the cart and the letters take their own taps" {
  set_time_limit(2m)
  (width, height) = each((640, 360), (568, 320), (320, 568))
  tab = open_device(width, height, "Valentina")
  tab.tap("Add a roller to lock A")
  for tool in ["Jumbo", "Slide toward the tip"] { tap_middle(tab, tool) }
  expect rollers(tab, 0) == ["Jumbo roller on lock A, 1 to 5 cm, 1 quarter turn clockwise"]
  tap_middle(tab, "Slide toward the root")
  expect rollers(tab, 0) == ["Jumbo roller on lock A, 0 to 4 cm, 1 quarter turn clockwise"]

  letters = ["A", "B", "C", "D"].map(it => "Close look at lock {it}")
  for target in letters + [css(".tray", showing: "Small")] {
    scroll_to(tab, target)
    tap_middle(tab, target)
    expect tab.attribute(target, "aria-pressed") == some("true")
  }

  expect not tab.overflows_horizontally(css("html"))
}
