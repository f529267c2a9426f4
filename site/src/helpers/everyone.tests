// The styles that the mirror is tested on: the nine customers', a dare's and a walk-in's.
import json
import test_tabs { BrowserTab }
import ../rules/customers { Customer, customers }
import ../rules/strangers { stranger }
import ../rules/studio { guest }
import ../rules/visit { Card }
import ../rules/walk_in { WalkIn }
import ./playing { open_salon, seat }
import ./sketch { Sketch, sketch }

// This has a curl at a root, one at a tip, one that takes two rollers, and a lock with none.
const dare = "000c0151048804c805850c3d108d"

const passer_by = stranger(WalkIn { level: :outrageous, number: 4 })

const everyone = customers + [guest(dare) else panic("the dare's code is damaged"), passer_by]
pub const titles = everyone.map(it => it.title)

pub fn bringing(title: Str) -> Customer {
  everyone.first_where(it => it.title == title) else panic("nobody brings that style")
}

pub fn open_for(customer: Customer) -> BrowserTab {
  if customer.origin is :link(code) { return open_salon(address: "/?style={code}") }
  if customer.origin is :walk_in(it) { return open_salon(address: "/?walkin={it.code()}") }
  tab = open_salon()
  seat(tab, customer.title)
  tab
}

pub fn picture_of(customer: Customer) -> List<Sketch> {
  sketch(customer.style.roots, customer.style.make())
}

pub fn open_dried(customer: Customer, locks: [Sketch]) -> BrowserTab {
  tab = open_for(customer)
  rollers = locks.flat_map(it => it.rollers)
  card = json.encode(Card { rollers, dried: rollers, dryings: 1 })
  tab.store(
    :local,
    "set-the-curls",
    "\{\"seated\":\"{customer.name}\",\"cards\":\{\"{customer.id()}\":{card}}}",
  )
  tab.reload()
  tab
}
