// Corrections that need something done first, as they read and work on the page.
import json
import test_tabs { BrowserTab, css }
import ./playing { dry, notes, open_salon, rollers }
import ./rules/roller { Place, Quarters, Roller, RollerSize }
import ./rules/visit { Card }

with test_tabs

const a = 0
const b = 1
const c = 2
const d = 3
const e = 4

fn right(lock: Size, size: RollerSize, start: Place, quarters: Quarters) -> Roller {
  Roller { lock, start, size, winding: :clockwise, quarters }
}

fn left(lock: Size, size: RollerSize, start: Place, quarters: Quarters) -> Roller {
  Roller { lock, start, size, winding: :counterclockwise, quarters }
}

// Opens the page with these rollers in a customer's hair, and dries them.
fn dried(id: Str, set: [Roller], address: Str = "/") -> BrowserTab {
  tab = open_salon(address: address)
  card = json.encode(Card { rollers: set })
  tab.store(:local, "set-the-curls", "\{\"seated\":\"{id}\",\"cards\":\{\"{id}\":{card}}}")
  tab.reload()
  expect tab.count(css(".roller")) == set.size
  dry(tab)
  tab
}

fn select(tab: BrowserTab, size: Str, lock: Str, start: Int) {
  tab.click(css(".roller[aria-label^='{size} roller on lock {lock}, {start} to']"))
}

fn take_out(tab: BrowserTab, size: Str, lock: Str, start: Int) {
  select(tab, size, lock, start)
  tab.click("Take it out")
}

test "a note names the roller that's in the way, until it has been taken out" {
  tab = dried("Medusa", [left(e, :large, 3, 1), right(e, :small, 7, 3)])
  expect notes(tab)[e]
    == "At 6 cm it should start to curl. Take out the small roller at 7 cm. "
      + "Then add a medium roller, 2 quarter turns clockwise, at 6 cm."
  take_out(tab, "Small", "E", 7)
  expect notes(tab)[e]
    == "At 6 cm it should start to curl. Add a medium roller, 2 quarter turns clockwise."
}
