// What each customer's rollers and stars are saved under, and who a saved id belongs to. Players'
// saves depend on these spellings, so they mustn't change.
import ./customer { Customer }
import ./customers { customers }
import ./studio { dare_with_code, model }
import ./walk_in { WalkIn }
import ./walk_in_customer { walk_in_customer }

const dare_prefix = "link "
const walk_in_prefix = "walk-in "

pub fn id_of(customer: Customer) -> Text {
  match customer.origin {
    :book | :studio => customer.name
    :dare(code) => "{dare_prefix}{code}"
    :walk_in(walk_in) => id_of_walk_in(walk_in)
  }
}

// A dare's id holds her code, so she needs no link.
pub fn customer_with_id(id: Str) -> Customer? {
  if id.strip_prefix(dare_prefix) is some(code) { return dare_with_code(code) }
  if walk_in_with_id(id) is some(walk_in) { return walk_in_customer(walk_in) }
  (customers + [model]).first_where(it => id_of(it) == id)
}

pub fn is_dare_id(id: Str) -> Bool { id.starts_with(dare_prefix) }

// These two need no Customer, so the ledger can go through the walk-ins without inventing them.
pub fn id_of_walk_in(walk_in: WalkIn) -> Text { "{walk_in_prefix}{walk_in.code()}" }

pub fn walk_in_with_id(id: Str) -> WalkIn? { WalkIn.from_code(try id.strip_prefix(walk_in_prefix)) }
