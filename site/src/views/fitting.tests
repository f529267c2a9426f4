// The page on small screens.
import test_tabs { BoundingBox, BrowserTab, css, wait }
import ../helpers/opening { Screen, open_salon, seating, touch_screen }
import ../helpers/playing { after_drying, dry, notes, rollers, scroll_to }
import ../helpers/shorthand { b, c, d, right }
import ../rules/customers { customers }
import ../rules/studio { encode }

with test_tabs

// This fails if anything else is at the target's middle.
fn tap_middle(tab: BrowserTab, target: Str) {
  box = tab.bounding_box(target)
  tab.finger_down(target, box.width / 2.0, box.height / 2.0)
  tab.finger_up()
}

test "on a small phone, the tools, the cart and the letters take their own taps" {
  set_time_limit(2m)
  (width, height) = each((640, 360), (568, 320), (320, 568))
  tab = open_salon(screen: touch_screen(width, height), save: seating("Valentina"))
  tab.tap("Add a roller to lock A")
  for tool in ["Jumbo", "Slide toward the tip"] { tap_middle(tab, tool) }
  expect rollers(tab, 0) == ["Jumbo roller on lock A, 1 to 5 cm, 1 quarter turn clockwise"]
  tap_middle(tab, "Slide toward the root")
  expect rollers(tab, 0) == ["Jumbo roller on lock A, 0 to 4 cm, 1 quarter turn clockwise"]

  letters = ["A", "B", "C", "D"].map(it => "Close look at lock {it}")
  for target in letters + [css(".tray", showing: "Small")] {
    scroll_to(tab, target)
    tap_middle(tab, target)
    expect tab.attribute(target, "aria-pressed") == some("true")
  }

  expect not tab.overflows_horizontally(css("html"))
}

// Phones and tablets, and both sides of each width where the styles change.
const screens: List<(Int, Int)> = [
  (320, 568), (344, 882), (359, 640), (360, 640), (568, 568), (860, 1180), (861, 1180),
  (568, 320), (569, 568), (640, 360), (667, 375), (740, 360), (779, 320), (780, 320), (860, 320),
  (861, 320), (932, 430), (1000, 600), (1001, 600), (1101, 320),
]

fn is_within(inner: BoundingBox, outer: BoundingBox) -> Bool {
  outer.x <= inner.x
    and inner.x + inner.width <= outer.x + outer.width + 0.1
    and outer.y <= inner.y
    and inner.y + inner.height <= outer.y + outer.height + 0.1
}

// A panel is no wider than the window. Its buttons are inside it and clear of each other, and each
// holds its own words.
fn expect_whole(tab: BrowserTab, panel: Str, width: Int) {
  box = tab.bounding_box(css(panel))
  expect box.x >= 0.0 and box.x + box.width <= F64(width)
  buttons = tab.bounding_boxes(css("{panel} button:not(.roller)"))
  for index, button in buttons {
    expect is_within(button, box) and not buttons[..index].any(it => it.overlaps(button))
    expect button.width >= 24.0 and button.height >= 22.0
  }

  // A letter takes taps beyond its edge, on purpose.
  expect not tab.overflows_horizontally(css("{panel} button:not(.roller, .letter)"))
}

fn expect_to_fit(tab: BrowserTab, panels: [Text]) {
  for (width, height) in screens {
    tab.resize(width, height)
    expect not tab.overflows_horizontally(css("html"))
    for panel in [".marquee", ".counter", ".cart", ".bench"] + panels {
      expect_whole(tab, panel, width)
    }

    // Whatever is under the mirror or the tools can be scrolled out to the room that they leave.
    (chair, station) = (tab.bounding_box(css(".chair")), tab.bounding_box(css(".station")))
    expect is_within(tab.bounding_box(css(".counter")), chair) and chair.height < F64(height)
    pinned_above = if chair.x + chair.width <= station.x { 0.0 } else { chair.height }
    room = F64(height) - pinned_above - tab.bounding_box(css(".tools")).height
    expect room >= tab.bounding_box(css(".cart")).height + 10.0
  }
}

test "every button is whole and clear of the others, on any screen from 320 by 568 up" {
  set_time_limit(3m)
  has_touch = each(true, false)

  // Her cart has the widest label, "Medium ×10".
  screen = Screen { width: 1280, height: 800, has_touch }
  tab = open_salon(screen: screen, save: seating("walk-in outrageous-274"))
  tab.click("Dry it")
  expect_to_fit(tab, [".speech"])
  wait(2s)
  tab.click("Add a roller to lock C")
  tab.click("Jumbo")
  tab.click("4 quarter turns")
  expect tab.is_visible(css(".refusal:not(:empty)"))
  expect_to_fit(tab, [".speech", ".tools"])
}

test "so are the buttons in the studio, and those after a win" {
  set_time_limit(3m)
  studio = open_salon(screen: touch_screen(1280, 800), save: seating("Kiki"), browser: "studio")
  studio.click("Add a roller to lock A")
  expect_to_fit(studio, [".tools"])

  // The Countess, who's next, has the longest name.
  tab = open_salon(
    screen: touch_screen(1280, 800),
    save: seating("Lulu", set: customers[6].style.make().rollers),
  )
  dry(tab)
  expect tab.is_visible("Next: The Countess")
  expect_to_fit(tab, [])
}

test "the book and the help fit the smallest phone" {
  (width, height) = each((320, 568), (568, 320))
  tab = open_salon(screen: touch_screen(width, height), save: seating("Dot"))
  for (opener, dialog) in [("Customers", ".book"), ("How to play", ".help")] {
    tab.tap(opener)
    wait(1s)
    box = tab.bounding_box(css(dialog))
    expect is_within(box, BoundingBox { x: 0.0, y: 0.0, width: F64(width), height: F64(height) })
    expect not tab.overflows_horizontally(css("{dialog}, {dialog} button"))
    tab.tap("Close")
    wait(1s)
  }
}

test "the busiest style fits a phone, upright or on its side" {
  tab = open_salon()
  playing.seat(tab, "The Stone-Cold Classic")
  for (width, height) in [(360, 700), (740, 360)] {
    tab.resize(width, height)
    tab.click("Add a roller to lock E")
    wait(1s)
    expect not tab.overflows_horizontally(css("html"))
    lock = tab.bounding_box(css("#lock-4"))
    expect not lock.overlaps(tab.bounding_box(css(".tools")))
    expect not lock.overlaps(tab.bounding_box(css(".chair")))
  }
}

test "a note that takes out fifteen rollers can be read in full on a phone" {
  code = encode([
    right(b, :medium, 0, 4),
    right(c, :medium, 0, 4), right(c, :medium, 8, 4), right(c, :medium, 16, 2),
    right(d, :medium, 0, 4), right(d, :medium, 8, 4),
  ])
  set = [1, 4, 7].map(cm => right(b, :large, cm, 1))
    + [0, 2, 4, 6].map(cm => right(c, :medium, cm, 1))
    + [8, 9, 10, 11, 12, 13].map(cm => right(c, :small, cm, 1))
    + [14, 17].map(cm => right(c, :large, cm, 1))
    + [0, 8].map(cm => right(d, :medium, cm, 4))
  tab = after_drying("link {code}", set, address: "/?style={code}")
  expect notes(tab)[b].split_text(" roller at ").list().size == 16
  expect notes(tab)[b].ends_with("at 0 cm on this lock.")

  // The mirror and the tools stay put, so the note is scrolled to the gap between them.
  tab.resize(360, 700)
  wait(1s)
  (note, chair) = (css(".lock:nth-child(2) .note"), tab.bounding_box(css(".chair")))
  tab.scroll_by(css(".chair"), 0.0, tab.bounding_box(note).y - chair.height - 2.0)
  wait(1s)
  box = tab.bounding_box(note)
  expect box.x >= 0.0 and box.x + box.width <= 360.0 and box.y >= chair.height
  expect box.y + box.height <= tab.bounding_box(css(".tools")).y
  expect not tab.overflows_horizontally(css("html")) and not tab.overflows_horizontally(note)
}
