// What the browser remembers between visits to the page.
import json { Json }
import storage
import ./rules/visit { Card, Stars, Visit }

// Both maps go by the customer's name.
data Saved { seated: Text = "", cards: Map<Text, Card> = Map(), stars: Map<Text, Stars> = Map() }
Saved is Json

live store = storage.slot("set-the-curls", Saved {})

pub fn last_seated() -> Text { @store.value.seated }
pub fn card(name: Str) -> Card { @store.value.cards.get(name) else Card {} }
pub fn best_stars(name: Str) -> Int { @store.value.stars.get(name) else 0 }

pub fn save(name: Str, visit: Visit) {
  @store.change(saved => {
    saved.seated = name
    saved.cards[name] = visit.card()
    if visit.is_finished() {
      saved.stars[name] = max(saved.stars.get(name) else 1, visit.stars())
    }
  })
}
