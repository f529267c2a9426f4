// Turning a rough aim into a place where a roller fits.
import ./roller { Place, Roller, max_length }
import ./setting { Refusal, Setting, keeps_the_rules }

// Puts the roller as near to `aim` as it will go, either as a new one or in place of the one at
// `index`. It hops over its neighbors, and never pushes them.
pub fn put_near(edit setting: Setting, index: Size?, roller: Roller, aim: Int) {
  require if index is some(i) { i < setting.rollers.size }
  claim setting.has_same_kit(old setting)
  claim if fails { identical(setting, old setting) }

  // Only that roller changes, and only by where it starts.
  claim if succeeds {
    any start: Place {
      setting.rollers == with_roller(old setting, index, Roller { ..roller, start })
    }
  }

  // If the rules let it go just where it's aimed, it goes there.
  claim if Place.of(aim) is some(start) {
    wanted = with_roller(old setting, index, Roller { ..roller, start })
    if keeps_the_rules(setting.lengths, setting.cart, wanted) {
      succeeds and setting.rollers == wanted
    }
  }

  // Wherever the rules would let it go, it isn't refused, and it ends up no further from its aim.
  claim every start: Place {
    wanted = with_roller(old setting, index, Roller { ..roller, start })
    if keeps_the_rules(setting.lengths, setting.cart, wanted) {
      succeeds
        and (setting.rollers[index else (old setting).rollers.size].start - aim).abs()
          <= (start - aim).abs()
    }
  }

  // The reason that it gives is true.
  claim if fails Refusal.none_left(size) { size == roller.size and setting.left_on_cart(size) == 0 }
  claim never (fails Refusal.past_the_tip)
  claim if fails Refusal.in_the_way {
    every start: Place {
      moved = Roller { ..roller, start }
      not setting.is_long_enough(moved)
        or any i, other in setting.rollers { index != some(i) and not other.is_clear_of(moved) }
    }
  }

  starts = free_starts(setting, index, roller)
  start = starts.min_by(it => (it - aim).abs()) else fail Refusal.in_the_way
  prove if Place.of(aim) is some(aimed) and starts.has(aimed) { start == aimed }
  match index {
    some(i) => setting.change(i, Roller { ..roller, start })
    none => setting.add(Roller { ..roller, start })
  }
}

pub spec fn with_roller(setting: Setting, index: Size?, roller: Roller) -> [Roller] {
  if index is some(i) {
    setting.rollers.with_item_at(i, roller)
  } else {
    setting.rollers + [roller]
  }
}

// The next place where the roller at `index` fits, toward the tip or toward the root.
pub fn next_start(setting: Setting, index: Size, is_toward_tip: Bool) -> Place? {
  roller = setting.rollers[index]
  starts = free_starts(setting, index, roller)
  if is_toward_tip {
    starts.first_where(it => it > roller.start)
  } else {
    starts.last_where(it => it < roller.start)
  }
}

// Every place where the roller could start, if the one at `ignored` weren't there.
fn free_starts(setting: Setting, ignored: Size?, roller: Roller) -> List<Place> {
  require if ignored is some(index) { index < setting.rollers.size }
  claim every start: Place {
    moved = Roller { ..roller, start }
    result.has(start)
      == (setting.is_long_enough(moved)
        and every i, other in setting.rollers { ignored == some(i) or other.is_clear_of(moved) })
  }

  var others = copy setting
  if ignored is some(index) { others.remove(index) }

  var starts = List<Place>()
  for start in 0..max_length {
    moved = Roller { ..roller, start }
    is_free = others.is_long_enough(moved) and others.rollers.all(it => it.is_clear_of(moved))
    if is_free { starts.push(start) }
  }

  starts
}
