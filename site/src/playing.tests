// Steps that the page tests share.
import test_tabs { BrowserTab, css }

// Moves the pointer to a point on a lock, which is `cm` along its `length`.
pub fn point_along(tab: BrowserTab, lock: Int, length: Int, cm: F64) {
  hair = css("#lock-{lock}")
  tab.point_at(hair, tab.bounding_box(hair).width * cm / F64(length), 22.0)
}

pub fn click_along(tab: BrowserTab, lock: Int, length: Int, cm: F64) {
  point_along(tab, lock, length, cm)
  tab.pointer_down()
  tab.pointer_up()
}

pub fn choose(tab: BrowserTab, size: Str) { tab.click(css(".tray", showing: size)) }

pub fn cart(tab: BrowserTab) -> List<Text> { tab.texts(css(".tray b")) }

// What a screen reader says for each roller on a lock, in the order that they went in.
pub fn rollers(tab: BrowserTab, lock: Int) -> List<Text> {
  List.filled_by(tab.count(css("#lock-{lock} .roller")), i => {
    tab.name_of(css("#lock-{lock} .roller:nth-of-type({i + 1})"))
  })
}
