// What a visit comes to over several of its steps.
part of visit

// A whole turn, as the player sees it. Whatever came before, a hairdo that's set and dried wins
// just when it's the pictured one.
pub fn Visit.wins_with(self, setting: Setting) -> Bool {
  require @style.suits(setting)
  claim result == every lock in 0..@lock_count() { setting.shape(lock) == @style.shape(lock) }

  var visit = copy self
  visit.set(setting)
  visit.dry()
  visit.is_finished()
}

// Saving a visit and taking it up again loses nothing.
pub proof fn comes_back_as_saved(visit: Visit) {
  claim Visit(visit.style, saved: visit.saved()) == visit
}
