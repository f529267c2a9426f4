// What has to be done before a correction's change can be made, and doing all of it.
import ./correction { Correction }
import ./roller { Roller }
import ./setting { Setting }

pub data Plan {
  correction: Correction,
  // The roller that the change moves, winds, swaps or takes out.
  named: Roller?,
  // From the root to the tip.
  in_the_way: List<Roller>,
}

pub fn plan_for(setting: Setting, correction: Correction) -> Plan {
  named = correction.fix.index().map(index => setting.rollers[index])
  roller = correction.fix.roller() else return Plan { correction, named, in_the_way: [] }
  in_the_way = setting.rollers
    .filter(it => named != some(it) and not it.is_clear_of(roller))
    .sorted_by(it => it.start)
  Plan { correction, named, in_the_way }
}

// Does all that the plan says. The last roller that it puts in comes last in the list.
pub fn Plan.applied_to(self, setting: Setting) -> Setting {
  var fixed = copy setting
  fixed.take_out(@in_the_way)
  if @named is some(named) { fixed.take_out([named]) }
  if @correction.fix.roller() is some(roller) { fixed.add(roller) }
  fixed
}
