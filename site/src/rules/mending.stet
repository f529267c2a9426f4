// Where the corrections lead. The page never calls this file, which is here for its claims.
import ./correction { correct, makes_a_later_curl }
import ./plan { plan_for }
import ./roller { Bend }
import ./setting { Refusal, Setting }
import ./style { Style }

// Works out a lock's correction and carries it out, as Dry it and then Fix it do.
pub fn mend(style: Style, setting: Setting, lock: Size) -> Setting {
  require style.suits(setting) and lock < setting.lengths.size
  spec picture = style.shape(lock)
  claim never panics
  claim terminates
  claim if succeeds { result.has_same_kit(setting) }

  // It's refused only for want of a roller.
  claim if fails { fails Refusal.none_left(_) }
  claim if fails {
    correct(setting, lock, picture) is some(it)
      and it.fix.roller() is some(roller)
      and setting.left_on_cart(roller.size) == 0
  }

  // It spoils no bend nearer the root.
  claim if succeeds and correct(setting, lock, picture) is some(it) {
    every earlier in 0..it.place { result.bend_at(lock, earlier) == picture[earlier] }
  }

  // It mends the stray bend, or else takes a wrong curl off it, so that the next fix mends it.
  claim if succeeds and correct(setting, lock, picture) is some(it) {
    bend = result.bend_at(lock, it.place)
    bend == it.wanted or (bend == :straight and it.found != :straight)
  }

  // It spoils no later curl that the player has got right.
  claim if succeeds and correct(setting, lock, picture) is some(it) {
    every other in setting.rollers {
      if other.lock == lock and makes_a_later_curl(other, it.place, picture) {
        result.rollers.has(other)
      }
    }
  }

  plan = plan_for(style, setting, lock) else return setting
  spec correction = plan.correction
  fixed = plan.applied_to(setting)
  prove if correction.fix.roller() is some(roller) { fixed.rollers.has(roller) }
  prove every earlier in 0..correction.place {
    fixed.bend_at(lock, earlier) == setting.bend_at(lock, earlier)
  } by {
    // A roller nearer the root that the fix doesn't name is never in its way.
    if setting.roller_at(lock, earlier) is some(i) and correction.fix.index() != some(i) {
      prove if correction.fix.roller() is some(roller) { setting.rollers[i].is_clear_of(roller) }
    }
  }

  fixed
}

// Follows a lock's corrections until there are none.
pub fn follow(style: Style, setting: Setting, lock: Size) -> Setting {
  require style.suits(setting) and lock < setting.lengths.size
  spec picture = style.shape(lock)

  // They never go round in circles. They end at the picture, unless the cart runs out first.
  claim never panics
  claim terminates
  claim if succeeds { result.shape(lock) == picture } else { fails Refusal.none_left(_) }

  var followed = setting
  while correct(followed, lock, style.shape(lock)) is not none {
    decreases fixes_left(followed, lock, picture)

    followed = mend(style, followed, lock)
  }

  followed
}

// Each centimeter from the first stray bend on takes at most two fixes, or one if it's straight.
spec fn fixes_left(setting: Setting, lock: Size, picture: [Bend]) -> Int {
  correction = correct(setting, lock, picture) else return 0
  2 * (picture.size - correction.place) - Int(correction.found == :straight)
}
