// Opening the page, and what it finds saved. The save's key and fields are spelled out here, apart
// from the page's own, so that a change which would lose players' saves fails the tests.
import json
import test_tabs { BrowserTab, open_blank_tab }
import ../rules/roller { Roller }

pub const save_key = "set-the-curls"

pub data Screen { width: Int, height: Int, has_touch: Bool }

pub fn touch_screen(width: Int, height: Int) -> Screen { Screen { width, height, has_touch: true } }

// Tabs share what's saved, unless they name different browsers.
pub fn open_salon(
  address: Str = "/",
  screen: Screen? = none,
  save: Text? = none,
  browser: Str = "tab",
) -> BrowserTab {
  tab = open_blank_tab(browser: browser)
  if screen is some(it) {
    if it.has_touch { tab.add_touch_screen() }
    tab.resize(it.width, it.height)
  }

  if save is some(text) { write_save(tab, text) }
  tab.visit(address)

  // Few frames make for quick tests, and the springs end up in the same place.
  tab.set_frame_rate(4)
  tab
}

// A save in which whoever has this id is in the chair, with these rollers.
pub fn seating(id: Str, set: [Roller] = [], dried: List<Roller>? = none, dryings: u32 = 0) -> Text {
  rollers: List<Roller> = set
  visit = "\"rollers\":{json.encode(rollers)},\"dried\":{json.encode(dried)},\"dryings\":{dryings}"
  "\{\"seated\":\"{id}\",\"cards\":\{\"{id}\":\{{visit}}}}"
}

pub fn read_save(tab: BrowserTab) -> Text? { tab.stored(:local, save_key) }

// An open page takes this for another tab's save, unless it isn't heard.
pub fn write_save(tab: BrowserTab, text: Str?, is_heard: Bool = true) {
  tab.store(:local, save_key, text, is_heard: is_heard)
}
