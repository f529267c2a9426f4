// What the browser remembers between visits to the page.
import json { Json }
import storage
import ./rules/visit { Card, Stars, Visit }

// Both maps go by the customer's id.
data Saved { seated: Text = "", cards: Map<Text, Card> = Map(), stars: Map<Text, Stars> = Map() }
Saved is Json

live store = storage.slot("set-the-curls", Saved {})

pub fn last_seated() -> Text { @store.value.seated }
pub fn card(id: Str) -> Card? { @store.value.cards.get(id) }
pub fn best_stars(id: Str) -> Int { @store.value.stars.get(id) else 0 }

pub fn save(id: Str, visit: Visit) {
  @store.change(saved => {
    saved.seated = id
    saved.cards[id] = visit.card()
    if visit.is_finished() {
      saved.stars[id] = max(saved.stars.get(id) else 1, visit.stars())
    }
  })
}

// A page that the browser has put to sleep may not hear what other tabs save.
task read_on_waking {
  loop {
    await Window.wait_for(["visibilitychange"])
    @store.read_again()
  }
}
