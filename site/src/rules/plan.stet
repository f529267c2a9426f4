// What has to be done before a correction's change can be made, and doing all of it.
import ./correction { Correction }
import ./roller { Roller }
import ./setting { Setting }
import ./style { Style }
import ./supply { Supply, free_a_roller }

// The rollers in the way come out, then the cart is supplied, and then the change is made.
pub data Plan {
  correction: Correction,
  // The roller that the change moves, winds, swaps or takes out.
  named: Roller?,
  // From the root to the tip.
  in_the_way: List<Roller> = [],
  supply: Supply = :at_hand,
}

pub fn plan_for(style: Style, setting: Setting, correction: Correction) -> Plan {
  named = correction.fix.index().map(index => setting.rollers[index])
  roller = correction.fix.roller() else return Plan { correction, named }
  in_the_way = setting.rollers
    .filter(it => named != some(it) and not it.is_clear_of(roller))
    .sorted_by(it => it.start)

  var cleared = copy setting
  cleared.take_out(in_the_way)
  is_at_hand = named?.size == some(roller.size) or cleared.left_on_cart(roller.size) > 0
  supply = if is_at_hand { Supply.at_hand } else { free_a_roller(style, cleared, roller) }
  Plan { correction, named, in_the_way, supply }
}

pub fn Plan.is_change_alone(self) -> Bool { @in_the_way.is_empty() and @supply == :at_hand }

// Does all that the plan says. The last roller that it puts in comes last in the list.
pub fn Plan.applied_to(self, setting: Setting) -> Setting {
  var fixed = copy setting
  fixed.take_out(@in_the_way)
  fixed.take_out(@supply.coming_out())
  for roller in @supply.going_in() { fixed.add(roller) }
  if @supply is :own_curl(_) { return fixed }

  if @named is some(named) { fixed.take_out([named]) }
  if @correction.fix.roller() is some(roller) { fixed.add(roller) }
  fixed
}
