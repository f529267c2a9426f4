// The size buttons' one special case, which lets a note's words be followed in their order.
import ./correction { Fix }
import ./roller { Roller, RollerSize }
import ./setting { Setting }

// What the roller at `index` becomes when it's given another size. A swap names its size before its
// turns, so a roller that's following one drops to those turns if its own wouldn't fit.
pub fn resized_for(fix: Fix, setting: Setting, index: Size, size: RollerSize) -> Roller {
  roller = Roller { ..setting.rollers[index], size }
  :swap(named, advised) = fix else return roller
  fits = setting.is_long_enough(roller)
    and setting.rollers.all(it => it == setting.rollers[index] or it.is_clear_of(roller))
  if fits or named != index or advised.size != size { return roller }
  Roller { ..roller, quarters: min(roller.quarters, advised.quarters) }
}
