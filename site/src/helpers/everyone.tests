// The styles that the mirror is tested on: the nine customers', a dare's and a walk-in's.
import test_tabs { BrowserTab }
import ../rules/customer { Customer }
import ../rules/customers { customers }
import ../rules/ids { id_of }
import ../rules/studio { dare_with_code }
import ../rules/walk_in { WalkIn }
import ../rules/walk_in_customer { walk_in_customer }
import ./opening { open_salon, seating }
import ./playing { seat }
import ./sketch { Sketch, sketch }

// This has a curl at a root, one at a tip, one that takes two rollers, and a lock with none.
const dares_code = "000c0151048804c805850c3d108d"

const a_walk_in = walk_in_customer(WalkIn { level: :outrageous, number: 4 })

const everyone =
  customers + [dare_with_code(dares_code) else panic("the dare's code is damaged"), a_walk_in]

pub const titles = everyone.map(it => it.title)

pub fn bringing(title: Str) -> Customer {
  everyone.first_where(it => it.title == title) else panic("nobody brings that style")
}

pub fn open_for(customer: Customer) -> BrowserTab {
  if customer.origin is :dare(code) { return open_salon(address: "/?style={code}") }
  if customer.origin is :walk_in(it) { return open_salon(address: "/?walkin={it.code()}") }
  tab = open_salon()
  seat(tab, customer.title)
  tab
}

pub fn picture_of(customer: Customer) -> List<Sketch> {
  sketch(customer.style.roots, customer.style.make())
}

// A save in which she's in the chair, and has been dried once with her locks like these.
pub fn dried_as(customer: Customer, locks: [Sketch]) -> Text {
  rollers = locks.flat_map(it => it.rollers)
  seating(id_of(customer), set: rollers, dried: rollers, dryings: 1)
}
