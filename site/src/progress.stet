// What the browser remembers between visits to the page.
import json { Json }
import storage
import ./rules/customer { Customer }
import ./rules/ids { customer_with_id, is_dare_id }
import ./rules/ledger { Run }
import ./rules/visit { SavedVisit, Stars, Visit }
import ./rules/walk_in { Level }
import ./rules/walk_in_customer { walk_in_customer }

// Customers go by their ids. `dare` is the one whose link was opened last.
data Saved {
  seated: Text = "",
  dare: Text = "",
  visits: Map<Text, SavedVisit> = Map(),
  stars: Map<Text, Stars> = Map(),
  runs: Map<Text, Run> = Map(),
}

// Saves that players already have call the visits "cards".
Saved is Json { visits as "cards" }

// A save from before the book had a dare names none, but it may hold some.
fn Saved.latest_dare(self) -> Text {
  ids = @visits.keys() + [@seated, @dare]
  ids.last_where(it => is_dare_id(it)) else ""
}

live store = storage.slot("set-the-curls", Saved {})

pub fn last_seated() -> Text { @store.value.seated }
pub fn dare() -> Customer? { customer_with_id(@store.value.latest_dare()) }
pub fn saved_visit(id: Str) -> SavedVisit? { @store.value.visits.get(id) }
pub fn best_stars(id: Str) -> Int { @store.value.stars.get(id) else 0 }
pub fn served(level: Level) -> Int { ledger.count_served(@store.value.stars, level) }
pub fn run_of(level: Level) -> Run { ledger.run_of(@store.value.runs, level) }

pub fn next_in_line(level: Level) -> Customer {
  walk_in_customer(ledger.next_in_line(@store.value.stars, level))
}

pub fn save(id: Str, visit: Visit) {
  @store.change(saved => {
    saved.dare = saved.latest_dare()
    saved.seated = id
    saved.visits[id] = visit.saved()
    if visit.is_finished() {
      ledger.record_win(edit saved.stars, edit saved.runs, id, visit.stars())
    }
  })
}

pub fn save_linked(id: Str) {
  @store.change(saved => {
    saved.dare = if is_dare_id(id) { id } else { saved.latest_dare() }
    saved.seated = id
  })
}

// A page that the browser has put to sleep may not hear what other tabs save.
task read_on_waking {
  loop {
    await Window.wait_for(["visibilitychange"])
    @store.read_again()
  }
}
