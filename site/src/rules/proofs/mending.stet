// Where the corrections lead: Dry it and Fix it always reach the picture.
import ../correction { correct, is_as_pictured, makes_a_later_curl }
import ../curls { Curl }
import ../plan { Plan, can_be_followed, plan_for }
import ../roller { Roller, max_length }
import ../setting { Setting }
import ../style { Style }
import ../visit { Visit }
import ./counting

part mending_lemmas

// Works out a lock's correction and carries it out, as Dry it and then Fix it do.
pub fn mend(style: Style, setting: Setting, lock: Size) -> Setting {
  require style.suits(setting) and lock < setting.lengths.size
  spec picture = style.shape(lock)
  claim never panics
  claim terminates

  // It's never refused.
  claim succeeds
  claim if succeeds { result.has_same_kit(setting) }

  // A lock that matches the picture keeps its shape.
  claim if succeeds {
    every other in 0..setting.lengths.size {
      if setting.shape(other) == style.shape(other) { result.shape(other) == style.shape(other) }
    }
  }

  // It spoils no bend nearer the root.
  claim if succeeds and correct(setting, lock, picture) is some(it) {
    every earlier in 0..it.place { result.bend_at(lock, earlier) == picture[earlier] }
  }

  // It mends the stray bend, or else takes a wrong curl off it, so that the next fix mends it.
  claim if succeeds and correct(setting, lock, picture) is some(it) {
    bend = result.bend_at(lock, it.place)
    bend == it.wanted or (bend == :straight and it.found != :straight)
  }

  // A roller that's right, in a later curl or on another lock, stays in. If its whole curl is set
  // again, its hair is still right.
  claim if succeeds and plan_for(style, setting, lock) is some(plan) {
    every other in setting.rollers {
      if (other.lock != lock and style.agrees_with(other))
          or (other.lock == lock and makes_a_later_curl(other, plan.correction.place, picture)) {
        result.rollers.has(other)
          or (plan.supply.curl() is some(curl)
            and curl.is_on(other)
            and every place in other.start..other.end() {
              result.bend_at(other.lock, place) == other.bend()
            })
      }
    }
  }

  // Unless the cart has run out, the other locks keep their rollers.
  claim if succeeds and plan_for(style, setting, lock) is some(plan) and plan.supply == :at_hand {
    (every other in setting.rollers { other.lock == lock or result.rollers.has(other) })
      and every other in result.rollers { other.lock == lock or setting.rollers.has(other) }
  }

  // Whichever wrong lock is chosen, there's less left to do.
  claim if succeeds and setting.shape(lock) != picture {
    (wrong_rollers(style, result), fixes_left(style, result))
      < (wrong_rollers(style, setting), fixes_left(style, setting))
  }

  plan = plan_for(style, setting, lock) else return setting
  proof can_be_followed(style, setting, plan)
  fixed = plan.applied_to(setting)
  prove is_fixed_by(style, setting, plan, fixed)
  proof sets_the_curl(style, setting, plan, fixed)
  proof keeps_the_root(style, setting, plan, fixed)
  proof mends_the_mark(style, setting, plan, fixed)
  proof keeps_right_locks(style, setting, plan, fixed)
  proof keeps_right_rollers(style, setting, plan, fixed)
  proof makes_headway(style, setting, plan, fixed)
  fixed
}

pub spec fn wrong_rollers(style: Style, setting: Setting) -> Int {
  setting.rollers.count(it => not style.agrees_with(it))
}

pub spec fn fixes_left(style: Style, setting: Setting) -> Int {
  range_list(0, setting.lengths.size).sum(lock => fixes_left_on(style, setting, lock, 0))
}

// Each centimeter from the first stray bend on takes at most two fixes, or one if it's straight.
spec fn fixes_left_on(style: Style, setting: Setting, lock: Int, from: Int) -> Int {
  require from >= 0
  claim 0 <= result <= max(2 * (max_length - from), 0)
  decreases max_length - from

  if from >= max_length { return 0 }
  bend = setting.bend_at(lock, from)
  if bend == style.bend_at(lock, from) { return fixes_left_on(style, setting, lock, from + 1) }
  2 * (max_length - from) - Int(bend == :straight)
}

// Presses Dry it, and then Fix it on a marked lock, until there's no mark.
pub fn follow(start: Visit) -> Visit {
  // From any rollers, on any style, that always ends, and at the picture.
  claim never panics
  claim terminates
  claim succeeds
  claim if succeeds { result.style == start.style and result.is_finished() }

  var visit = copy start
  visit.dry()
  while first_marked(visit) is some(lock) {
    // All the hair is dry, so every wrong lock has a mark.
    invariant visit.style == start.style and visit.is_all_dry()
    decreases (wrong_rollers(visit.style, visit.setting), fixes_left(visit.style, visit.setting))

    visit.set(mend(visit.style, visit.setting, lock))
    visit.dry()
  }

  visit
}

fn first_marked(visit: Visit) -> Size? {
  claim if result is some(lock) {
    lock < visit.lock_count() and visit.verdict(lock) is :strays(_)
  }

  claim if result is none {
    every lock in 0..visit.lock_count() { visit.verdict(lock) is not :strays(_) }
  }

  for lock in 0..visit.lock_count() {
    if visit.verdict(lock) is :strays(_) { return lock }
  }

  none
}
