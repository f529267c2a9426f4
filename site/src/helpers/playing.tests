// Steps that the page tests share.
import test_tabs { BrowserTab, css, wait }
import ../rules/roller { Roller }
import ./opening { open_salon, seating }

// Scrolls the page, as far as it goes, to bring what's at one height in the window to another.
pub fn scroll(tab: BrowserTab, from: F64, to: F64) {
  tab.scroll_by(css(".mirror"), 0.0, from - to)
  wait(1s)
}

// Scrolls the target to where the tools won't open over it.
pub fn scroll_to(tab: BrowserTab, target: Str) {
  box = tab.bounding_box(target)
  scroll(tab, box.y + box.height, tab.bounding_box(css(".tools")).y - 60.0)
}

pub fn seat(tab: BrowserTab, title: Str) {
  tab.click("Customers")
  tab.click(css(".appointment", showing: title))
}

// Moves the pointer to a point on a lock, which is `cm` along its `length`.
pub fn point_along(tab: BrowserTab, lock: Int, length: Int, cm: F64) {
  hair = css("#lock-{lock}")
  tab.point_at(hair, tab.bounding_box(hair).width * cm / F64(length), 22.0)
}

pub fn click_along(tab: BrowserTab, lock: Int, length: Int, cm: F64) {
  point_along(tab, lock, length, cm)
  tab.pointer_down()
  tab.pointer_up()
}

pub fn choose(tab: BrowserTab, size: Str) { tab.click(css(".tray", showing: size)) }

// Takes a roller from the cart, puts it on its lock of this length, and winds it.
pub fn put_in(tab: BrowserTab, roller: Roller, length: Int) {
  choose(tab, roller.size.label)
  click_along(tab, roller.lock, length, F64(roller.start) + 0.5)
  tab.click(roller.quarters.with_noun("quarter turn", "quarter turns"))
  tab.click(roller.winding.label)
}

pub fn cart(tab: BrowserTab) -> List<Text> { tab.texts(css(".tray b")) }

// What a screen reader says for each roller on a lock, in the order that they went in.
pub fn rollers(tab: BrowserTab, lock: Int) -> List<Text> {
  List.filled_by(tab.count(css("#lock-{lock} .roller")), i => {
    tab.name_of(css("#lock-{lock} .roller:nth-of-type({i + 1})"))
  })
}

// Dot's style is a large roller at 5 cm on each side, and a medium one at 4 cm on top.
pub fn set_dots_left(tab: BrowserTab) {
  choose(tab, "Large")
  click_along(tab, 0, 14, 5.5)
  tab.click("2 quarter turns")
}

pub fn set_dots_top(tab: BrowserTab) {
  choose(tab, "Medium")
  click_along(tab, 1, 10, 4.5)
  tab.click("3 quarter turns")
}

pub fn set_dots_right(tab: BrowserTab) {
  choose(tab, "Large")
  click_along(tab, 2, 14, 5.5)
  tab.click("2 quarter turns")
  tab.click("Counterclockwise")
}

pub fn set_dots_hair(tab: BrowserTab) {
  set_dots_left(tab)
  set_dots_top(tab)
  set_dots_right(tab)
}

// Runs the dryer, and waits for the curls to stop bouncing.
pub fn dry(tab: BrowserTab) {
  tab.click("Dry it")
  wait(4500ms)
}

pub fn notes(tab: BrowserTab) -> List<Text> { tab.texts(css(".note p")) }

// Opens the page, and dries these rollers, all of which have to go in.
pub fn after_drying(id: Str, set: [Roller], address: Str = "/") -> BrowserTab {
  tab = open_salon(address: address, save: seating(id, set: set))
  expect tab.count(css(".roller")) == set.size
  dry(tab)
  tab
}
