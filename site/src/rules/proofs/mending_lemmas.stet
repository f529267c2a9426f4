part of mending

// The lemmas behind `mend`. Each is about the hair that's `fixed` by carrying out a plan.
spec fn is_fixed_by(style: Style, setting: Setting, plan: Plan, fixed: Setting) -> Bool {
  lock = plan.correction.lock
  style.suits(setting)
    and style.suits(fixed)
    and lock < setting.lengths.size
    and correct(setting, lock, style.shape(lock)) == some(plan.correction)
    and plan.is_for(style, setting)
    and plan.coming_out() returns _
    and plan.going_in() returns _
    and fixed.rollers == setting.without(plan.coming_out()).rollers + plan.going_in()
}

// Which rollers are in the hair after a fix.
proof fn swaps_rollers(style: Style, setting: Setting, plan: Plan, fixed: Setting) {
  require is_fixed_by(style, setting, plan, fixed)
  claim every roller in setting.rollers {
    fixed.rollers.has(roller)
      or plan.named == some(roller)
      or plan.in_the_way.has(roller)
      or plan.supply.coming_out().has(roller)
  }

  claim every roller in fixed.rollers {
    (setting.rollers.has(roller) and plan.named != some(roller))
      or plan.last_roller() == some(roller)
      or plan.supply.going_in().has(roller)
  }

  claim if plan.last_roller() is some(roller) { fixed.rollers.has(roller) }
  claim every roller in plan.supply.going_in() {
    fixed.rollers.has(roller) and style.agrees_with(roller)
  }
}

// A curl that's set again comes out as pictured.
proof fn sets_the_curl(style: Style, setting: Setting, plan: Plan, fixed: Setting) {
  require is_fixed_by(style, setting, plan, fixed)
  claim if plan.supply.curl() is some(curl) {
    every place in curl.start..curl.end() { fixed.bend_at(curl.lock, place) == curl.bend() }
  }

  swaps_rollers(style, setting, plan, fixed)
  if plan.supply.curl() is some(curl) {
    prove every roller in curl.fewest_rollers() { fixed.rollers.has(roller) } by {
      stays_or_goes_in(style, setting, plan, curl, roller)
    }
  }
}

proof fn stays_or_goes_in(style: Style, setting: Setting, plan: Plan, curl: Curl, roller: Roller) {
  require plan.is_for(style, setting) and plan.supply.curl() == some(curl)
  require curl.end() <= max_length and curl.fewest_rollers().has(roller)
  claim plan.named != some(roller) and not plan.supply.coming_out().has(roller)
  claim plan.supply.going_in().has(roller)
    or (setting.rollers.has(roller) and not plan.in_the_way.has(roller))
}

// Away from the change itself, hair is as it was or as pictured, unless it was on a wrong roller.
proof fn leaves_alone(
  style: Style,
  setting: Setting,
  plan: Plan,
  fixed: Setting,
  lock: Int,
  place: Int,
) {
  require is_fixed_by(style, setting, plan, fixed)
  require lock != plan.correction.lock or place < plan.correction.place
  claim fixed.bend_at(lock, place) == setting.bend_at(lock, place)
    or fixed.bend_at(lock, place) == style.bend_at(lock, place)
    or (lock != plan.correction.lock
      and setting.roller_at(lock, place) is some(index)
      and plan.supply.coming_out().has(setting.rollers[index])
      and not style.agrees_with(setting.rollers[index]))

  swaps_rollers(style, setting, plan, fixed)
  sets_the_curl(style, setting, plan, fixed)
  spec mark = plan.correction.place
  if setting.roller_at(lock, place) is some(index) {
    spec roller = setting.rollers[index]
    if plan.named == some(roller) {
      prove plan.correction.fix.index() == some(index)
      prove plan.last_roller() is some(wound)
        and wound.holds(lock, place)
        and wound.bend() == roller.bend()
    } else {
      prove if plan.correction.fix.roller() is some(own) { roller.is_clear_of(own) }
      prove not plan.in_the_way.has(roller)
      prove if lock == plan.correction.lock and plan.supply != :at_hand { roller.end() <= mark }
      prove if lock == plan.correction.lock and plan.supply != :at_hand {
        style.agrees_with(roller)
      }

      if plan.supply.curl() is some(curl) and curl.is_on(roller) and style.agrees_with(roller) {
        curls.stays_in_its_curl(style, curl, roller)
      }
    }
  } else if fixed.roller_at(lock, place) is some(index) {
    prove plan.last_roller() != some(fixed.rollers[index])
    prove plan.supply.going_in().has(fixed.rollers[index])
  }
}

proof fn keeps_the_root(style: Style, setting: Setting, plan: Plan, fixed: Setting) {
  require is_fixed_by(style, setting, plan, fixed)

  spec lock = plan.correction.lock
  claim every earlier in 0..plan.correction.place {
    fixed.bend_at(lock, earlier) == style.bend_at(lock, earlier)
  } by {
    leaves_alone(style, setting, plan, fixed, lock, earlier)
  }
}

proof fn mends_the_mark(style: Style, setting: Setting, plan: Plan, fixed: Setting) {
  require is_fixed_by(style, setting, plan, fixed)

  spec it = plan.correction
  spec bend = fixed.bend_at(it.lock, it.place)
  claim bend == it.wanted or (bend == :straight and it.found != :straight)

  swaps_rollers(style, setting, plan, fixed)
  sets_the_curl(style, setting, plan, fixed)
  if plan.supply is :own_curl(reset) and it.fix.roller() is some(roller) {
    curls.stays_in_its_curl(style, reset.curl, roller)
    prove roller.start == it.place
  }
}

proof fn keeps_right_locks(style: Style, setting: Setting, plan: Plan, fixed: Setting) {
  require is_fixed_by(style, setting, plan, fixed)
  claim every lock in 0..setting.lengths.size {
    if setting.shape(lock) == style.shape(lock) { fixed.shape(lock) == style.shape(lock) }
  } by {
    prove lock != plan.correction.lock
    prove every place in 0..setting.lengths[lock] {
      setting.bend_at(lock, place) == style.bend_at(lock, place)
    }

    prove every roller in setting.rollers { roller.lock != lock or style.agrees_with(roller) }
    prove every place in 0..setting.lengths[lock] {
      fixed.bend_at(lock, place) == style.bend_at(lock, place)
    } by {
      leaves_alone(style, setting, plan, fixed, lock, place)
    }
  }
}

proof fn keeps_right_rollers(style: Style, setting: Setting, plan: Plan, fixed: Setting) {
  require is_fixed_by(style, setting, plan, fixed)

  spec lock = plan.correction.lock
  claim every other in setting.rollers {
    if (other.lock != lock and style.agrees_with(other))
        or (other.lock == lock
          and makes_a_later_curl(other, plan.correction.place, style.shape(lock))) {
      fixed.rollers.has(other)
        or (plan.supply.curl() is some(curl)
          and curl.is_on(other)
          and every place in other.start..other.end() {
            fixed.bend_at(other.lock, place) == other.bend()
          })
    }
  } by {
    swaps_rollers(style, setting, plan, fixed)
    sets_the_curl(style, setting, plan, fixed)
    prove style.agrees_with(other) and plan.named != some(other) and not plan.in_the_way.has(other)
    if plan.supply.curl() is some(curl) and curl.is_on(other) {
      curls.stays_in_its_curl(style, curl, other)
    }
  }
}

// A fix adds no wrong roller. If it frees none, its lock gets further and no other falls back.
proof fn makes_headway(style: Style, setting: Setting, plan: Plan, fixed: Setting) {
  require is_fixed_by(style, setting, plan, fixed)
  claim (wrong_rollers(style, fixed), fixes_left(style, fixed))
    < (wrong_rollers(style, setting), fixes_left(style, setting))

  adds_no_wrong_roller(style, setting, plan, fixed)
  if every roller in plan.supply.coming_out() { style.agrees_with(roller) } {
    spec own = plan.correction.lock
    keeps_the_root(style, setting, plan, fixed)
    mends_the_mark(style, setting, plan, fixed)
    gets_further(style, setting, fixed, own, 0, plan.correction.place)
    prove every lock in 0..setting.lengths.size {
      fixes_left_on(style, fixed, lock, 0) <= fixes_left_on(style, setting, lock, 0)
    } by {
      if lock != own {
        prove every place in 0..max_length {
          fixed.bend_at(lock, place) == setting.bend_at(lock, place)
            or fixed.bend_at(lock, place) == style.bend_at(lock, place)
        } by {
          leaves_alone(style, setting, plan, fixed, lock, place)
        }

        holds_its_ground(style, setting, fixed, lock, 0)
      }
    }

    sum_falls(
      setting.lengths.size,
      own,
      lock => fixes_left_on(style, fixed, lock, 0),
      lock => fixes_left_on(style, setting, lock, 0),
    )
  }
}

proof fn adds_no_wrong_roller(style: Style, setting: Setting, plan: Plan, fixed: Setting) {
  require is_fixed_by(style, setting, plan, fixed)
  claim wrong_rollers(style, fixed) <= wrong_rollers(style, setting)
  claim every roller in plan.supply.coming_out() {
    style.agrees_with(roller) or wrong_rollers(style, fixed) < wrong_rollers(style, setting)
  }

  swaps_rollers(style, setting, plan, fixed)
  spec kept = setting.without(plan.coming_out())
  prove every roller in plan.supply.coming_out() { setting.rollers.has(roller) }
  prove every roller in plan.supply.coming_out() { plan.coming_out().has(roller) }
  prove wrong_rollers(style, kept) <= wrong_rollers(style, setting)
  prove every roller in setting.rollers {
    if plan.coming_out().has(roller) and not style.agrees_with(roller) {
      wrong_rollers(style, kept) < wrong_rollers(style, setting)
    }
  } by {
    counting.counts_more(
      setting.rollers,
      roller,
      it => not plan.coming_out().has(it) and not style.agrees_with(it),
      it => not style.agrees_with(it),
    )
  }

  prove plan.supply.going_in().count(it => not style.agrees_with(it)) == 0
  spec is_slid_wrong = plan.last_roller() is some(roller) and not style.agrees_with(roller)
  prove wrong_rollers(style, fixed) == wrong_rollers(style, kept) + Int(is_slid_wrong)
  if plan.last_roller() is some(roller) { agrees_if_pictured(style, roller) }
  if plan.named is some(named) { agrees_if_pictured(style, named) }
  prove if is_slid_wrong {
    plan.supply == :at_hand and plan.named is some(named) and not style.agrees_with(named)
  }
}

proof fn agrees_if_pictured(style: Style, roller: Roller) {
  require style.solution().is_long_enough(roller)
  claim style.agrees_with(roller) == is_as_pictured(roller, style.shape(roller.lock))
}

proof fn gets_further(
  style: Style,
  setting: Setting,
  fixed: Setting,
  lock: Int,
  from: Size,
  mark: Size,
) {
  require from <= mark < max_length
  require every place in from..mark {
    setting.bend_at(lock, place) == style.bend_at(lock, place)
      and fixed.bend_at(lock, place) == style.bend_at(lock, place)
  }

  require setting.bend_at(lock, mark) != style.bend_at(lock, mark)
  require fixed.bend_at(lock, mark) == style.bend_at(lock, mark)
    or (fixed.bend_at(lock, mark) == :straight and setting.bend_at(lock, mark) != :straight)
  claim fixes_left_on(style, fixed, lock, from) < fixes_left_on(style, setting, lock, from)
  decreases mark - from

  if from < mark { gets_further(style, setting, fixed, lock, from + 1, mark) }
}

proof fn holds_its_ground(style: Style, setting: Setting, fixed: Setting, lock: Int, from: Size) {
  require every place in from..max_length {
    fixed.bend_at(lock, place) == setting.bend_at(lock, place)
      or fixed.bend_at(lock, place) == style.bend_at(lock, place)
  }

  claim fixes_left_on(style, fixed, lock, from) <= fixes_left_on(style, setting, lock, from)
  decreases max_length - from

  if from < max_length { holds_its_ground(style, setting, fixed, lock, from + 1) }
}

proof fn sum_falls(count: Size, at: Size, after: fn(Int) -> Int, before: fn(Int) -> Int) {
  require at < count and after(at) < before(at)
  require every index in 0..count { after(index) <= before(index) }
  claim range_list(0, count).sum(after) < range_list(0, count).sum(before)
}
