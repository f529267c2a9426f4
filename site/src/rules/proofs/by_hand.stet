// Following a correction by hand comes to the same as Fix it.
import ../correction { Fix }
import ../placing { put_near }
import ../plan { Plan, can_be_followed, plan_for }
import ../resizing { resized_for }
import ../roller { Roller }
import ../setting { Setting, keeps_the_rules }
import ../style { Style, put_in_by_hand }

// Does what a lock's note says, in its order, with the bench's own tools. Then it looks whether Fix
// it would have left the same rollers.
pub fn is_as_good_as_fix_it(style: Style, setting: Setting, lock: Size) -> ProofOnly<Bool> {
  require style.suits(setting) and lock < setting.lengths.size

  // No step is refused, and the two always agree.
  claim succeeds and result

  plan = plan_for(style, setting, lock) else return proof_only(true)
  proof can_be_followed(style, setting, plan)
  fixed = plan.applied_to(setting)
  first_out = plan.in_the_way + plan.supply.coming_out()
  ready = exchange_by_hand(setting, first_out, plan.supply.going_in())
  proof is_ready_for_the_change(style, setting, plan, ready)
  by_hand = make_change(ready, plan.named, plan.correction.fix, plan.last_roller())
  proof comes_to_the_same(setting, plan, ready, fixed)
  proof_only(every roller: Roller { by_hand.rollers.has(roller) == fixed.rollers.has(roller) })
}

fn exchange_by_hand(setting: Setting, coming_out: [Roller], going_in: [Roller]) -> Setting {
  proved require setting.can_exchange(coming_out, going_in)
  spec kept = setting.without(coming_out)
  claim succeeds
  claim if succeeds {
    result.has_same_kit(setting) and result.rollers == kept.rollers + going_in
  }

  var hair = setting.without(coming_out)
  for index, roller in going_in {
    invariant hair.has_same_kit(setting) and hair.rollers == kept.rollers + going_in[..index]

    prove going_in[..index].count(it => it.size == roller.size)
      < going_in.count(it => it.size == roller.size)
    put_in_by_hand(edit hair, roller)
  }

  hair
}

// `roller` could go in if `named` were out.
spec fn has_room_for(hair: Setting, roller: Roller, named: Roller?) -> Bool {
  hair.is_long_enough(roller)
    and (every other in hair.rollers { named == some(other) or other.is_clear_of(roller) })
    and (hair.left_on_cart(roller.size) > 0
      or (named is some(it) and it.size == roller.size and hair.rollers.has(it)))
}

proof fn is_ready_for_the_change(style: Style, setting: Setting, plan: Plan, hair: Setting) {
  spec first_out = plan.in_the_way + plan.supply.coming_out()

  require style.suits(setting) and plan.is_for(style, setting) and hair.has_same_kit(setting)
  require if plan.correction.fix.roller() is some(roller) { setting.is_long_enough(roller) }
  require plan.coming_out() returns _ and plan.going_in() returns _
  require hair.rollers == setting.without(first_out).rollers + plan.supply.going_in()

  claim if plan.last_roller() is some(roller) { has_room_for(hair, roller, plan.named) }
  claim if plan.named is some(named) { not plan.supply.going_in().has(named) }

  can_be_followed(style, setting, plan)
  if plan.last_roller() is some(roller) {
    prove every other in plan.supply.going_in() { other.is_clear_of(roller) }
    spec put_in = plan.supply.going_in().count(it => it.size == roller.size)
    prove hair.left_on_cart(roller.size) == setting.left_without(first_out, roller.size) - put_in
    if plan.named is some(named) and named.size == roller.size {
      prove plan.supply == :at_hand and hair.rollers.has(named)
    } else {
      prove plan.going_in().count(it => it.size == roller.size) == put_in + 1
      prove setting.left_without(first_out, roller.size)
        == setting.left_without(plan.coming_out(), roller.size)
      prove hair.left_on_cart(roller.size) > 0
    }
  }
}

proof fn comes_to_the_same(setting: Setting, plan: Plan, ready: Setting, fixed: Setting) {
  spec first_out = plan.in_the_way + plan.supply.coming_out()

  require plan.coming_out() returns _ and plan.going_in() returns _
  require ready.rollers == setting.without(first_out).rollers + plan.supply.going_in()
  require fixed.rollers == setting.without(plan.coming_out()).rollers + plan.going_in()
  require if plan.named is some(named) { not plan.supply.going_in().has(named) }

  claim every roller: Roller {
    fixed.rollers.has(roller)
      == (plan.last_roller() == some(roller)
        or (ready.rollers.has(roller) and plan.named != some(roller)))
  } by {
    prove plan.coming_out().has(roller) == (first_out.has(roller) or plan.named == some(roller))
    prove plan.going_in().has(roller)
      == (plan.supply.going_in().has(roller) or plan.last_roller() == some(roller))
  }
}

fn make_change(before: Setting, named: Roller?, fix: Fix, last: Roller?) -> Setting {
  proved require if last is some(roller) { has_room_for(before, roller, named) }
  proved require if last is some(roller) and named is some(it) {
    (if fix is :slide(_, _) { roller == Roller { ..it, start: roller.start } })
      and (if fix is :wind(_, _) { roller == Roller { ..it, quarters: roller.quarters } })
      and (if fix is not :slide(_, _) | :wind(_, _) {
        it.lock == roller.lock and it.start == roller.start
      })
  }

  claim succeeds
  claim if succeeds {
    every other: Roller {
      result.rollers.has(other)
        == (last == some(other) or (before.rollers.has(other) and named != some(other)))
    }
  }

  var hair = copy before
  found = hair.rollers.find_where(it => named == some(it))
  roller = last else {
    if found is some(index) { hair.remove(index) }
    return hair
  }

  index = found else {
    put_in_by_hand(edit hair, roller)
    return hair
  }

  match fix {
    :slide(_, _) => slide(edit hair, index, roller)
    :wind(_, _) => wind(edit hair, index, roller)
    else => swap(edit hair, index, roller)
  }

  hair
}

// `roller` could take the place of the one at `index`.
spec fn fits_at(hair: Setting, index: Size, roller: Roller) -> Bool {
  index < hair.rollers.size
    and hair.is_long_enough(roller)
    and (every i, other in hair.rollers { i == index or other.is_clear_of(roller) })
    and (hair.left_on_cart(roller.size) > 0 or hair.rollers[index].size == roller.size)
}

fn slide(edit hair: Setting, index: Size, roller: Roller) {
  proved require fits_at(hair, index, roller)
  proved require roller == Roller { ..hair.rollers[index], start: roller.start }
  claim succeeds and hair.rollers == (old hair).rollers.with_item_at(index, roller)

  prove keeps_the_rules(hair.lengths, hair.cart, hair.rollers.with_item_at(index, roller))
  put_near(edit hair, index, copy hair.rollers[index], roller.start)
}

fn wind(edit hair: Setting, index: Size, roller: Roller) {
  proved require fits_at(hair, index, roller)
  proved require roller == Roller { ..hair.rollers[index], quarters: roller.quarters }
  claim succeeds and hair.rollers == (old hair).rollers.with_item_at(index, roller)

  hair.change(index, Roller { ..hair.rollers[index], quarters: roller.quarters })
}

// The note gives the size, then the turns, and then the winding.
fn swap(edit hair: Setting, index: Size, roller: Roller) {
  proved require fits_at(hair, index, roller)
  proved require hair.rollers[index].lock == roller.lock
    and hair.rollers[index].start == roller.start
  claim succeeds and hair.rollers == (old hair).rollers.with_item_at(index, roller)

  resized = resized_for(Fix.swap(index, roller), hair, index, roller.size)
  prove fits_at(hair, index, resized)
  hair.change(index, resized)
  hair.change(index, Roller { ..hair.rollers[index], quarters: roller.quarters })
  hair.change(index, Roller { ..hair.rollers[index], winding: roller.winding })
}
