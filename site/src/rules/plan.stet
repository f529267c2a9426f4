// What has to be done before a correction's change can be made, and doing all of it.
import ./correction { Correction, correct }
import ./proofs/counting
import ./roller { Roller, RollerSize }
import ./setting { Setting }
import ./style { Style }
import ./supply { Supply, free_a_roller }

part proofs/plan

// The rollers in the way come out, then the cart is supplied, and then the change is made.
pub data Plan {
  correction: Correction,
  // The roller that the change moves, winds, swaps or takes out.
  named: Roller?,
  // From the root to the tip.
  in_the_way: List<Roller> = [],
  supply: Supply = :at_hand,
}

pub fn plan_for(style: Style, setting: Setting, lock: Size) -> Plan? {
  require style.suits(setting) and lock < setting.lengths.size
  claim never panics
  claim terminates
  claim result?.correction == correct(setting, lock, style.shape(lock))
  claim if result is some(plan) { plan.is_for(style, setting) }

  correction = try correct(setting, lock, style.shape(lock))
  named = correction.fix.index().map(index => setting.rollers[index])
  roller = correction.fix.roller() else return Plan { correction, named }
  in_the_way = setting.rollers
    .filter(it => named != some(it) and not it.is_clear_of(roller))
    .sorted_by(it => it.start)

  cleared = setting.without(in_the_way)
  is_at_hand = named?.size == some(roller.size) or cleared.left_on_cart(roller.size) > 0
  supply = if is_at_hand { Supply.at_hand } else { free_a_roller(style, cleared, roller) }
  Plan { correction, named, in_the_way, supply }
}

// It names just the rollers that are in the way, and frees one only if the cart would have none.
pub spec fn Plan.is_for(self, style: Style, setting: Setting) -> Bool {
  cleared = setting.without(@in_the_way)
  @named == (if @correction.fix.index() is some(index) { setting.rollers.get(index) } else { none })
    and (every other: Roller {
      @in_the_way.has(other)
        == (setting.rollers.has(other)
          and @named != some(other)
          and @correction.fix.roller() is some(roller)
          and not other.is_clear_of(roller))
    })
    and if @correction.fix.roller() is some(roller)
        and @named?.size != some(roller.size)
        and cleared.left_on_cart(roller.size) == 0 {
          style.agrees_with(roller) and @supply.provides(style, cleared, roller)
        } else {
          @supply == :at_hand
        }
}

pub fn Plan.is_change_alone(self) -> Bool { @in_the_way.is_empty() and @supply == :at_hand }

// The roller that the change leaves in the hair, unless a whole curl is set in its place.
pub fn Plan.last_roller(self) -> Roller? {
  if @supply is :own_curl(_) { none } else { @correction.fix.roller() }
}

pub fn Plan.coming_out(self) -> List<Roller> { @in_the_way + @supply.coming_out() + listed(@named) }

pub fn Plan.going_in(self) -> List<Roller> { @supply.going_in() + listed(@last_roller()) }

fn listed(roller: Roller?) -> List<Roller> {
  if roller is some(it) { [it] } else { [] }
}

// Does all that the plan says, and no more. The last roller that it puts in comes last in the list.
pub fn Plan.applied_to(self, setting: Setting) -> Setting {
  claim if succeeds {
    result.has_same_kit(setting)
      and result.rollers == setting.without(@coming_out()).rollers + @going_in()
  }

  setting.exchanged(@coming_out(), @going_in())
}
