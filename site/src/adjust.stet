// The changes that are made by a button or a key, most of them to the selected roller.
import ./choice
import ./rules/copying { copied_across }
import ./rules/placing { next_start }
import ./rules/resizing { resized_for }
import ./rules/roller { Quarters, Roller, RollerSize, Winding, max_quarters }
import ./rules/wording { explain_change, explain_copy }
import ./salon

pub live roller: Roller? = salon.selected.map(index => salon.setting.rollers[index])

// Adds a roller just past the lock's last one, for those who use a keyboard.
pub fn add_to(lock: Size) {
  if salon.is_busy { return }
  aim = salon.setting.rollers.filter(it => it.lock == lock).map(it => it.end()).max() else 0
  salon.preview_placing(none, choice.fresh_roller(lock), aim)
  salon.keep()
}

fn change(make_change: fn(edit Roller)) {
  index = salon.selected else return
  if salon.is_busy { return }
  var setting = copy salon.setting, changed = copy salon.setting.rollers[index]
  make_change(edit changed)
  setting.change(index, changed) catch refusal {
    return salon.refuse(explain_change(refusal, setting, changed))
  }

  salon.set(setting, index)
}

pub fn resize(size: RollerSize) {
  index = salon.selected else return
  change(it => {
    it = match salon.verdicts[it.lock] {
      :strays(plan) => resized_for(plan.correction.fix, salon.setting, index, size)
      :wet | :right => Roller { ..it, size }
    }
  })
}

pub fn turn(winding: Winding) { change(it => it.winding = winding) }
pub fn wind(quarters: Quarters) { change(it => it.quarters = quarters) }

pub fn flip() { change(it => it.winding = it.winding.opposite()) }

pub fn wind_by(more: Int) {
  change(it => it.quarters = (it.quarters + more).clamp(1, max_quarters))
}

// Goes round the sizes, passing over any that the cart hasn't got or that won't fit.
pub fn cycle_size() {
  first = @roller?.size else return
  for step in 1..RollerSize.all.size {
    size = RollerSize.all[(Int(first) + step) % RollerSize.all.size]
    if salon.setting.cart.stock(size) > 0 { resize(size) }
    if @roller?.size != some(first) { return }
  }
}

pub fn nudge(is_toward_tip: Bool) {
  index = salon.selected else return
  start = next_start(salon.setting, index, is_toward_tip) else return
  change(it => it.start = start)
}

pub fn remove() {
  index = salon.selected else return
  if salon.is_busy { return }
  var setting = copy salon.setting
  setting.remove(index)
  salon.set(setting, none)
}

// Makes the correction that's on offer for a lock.
pub fn correct(lock: Size) {
  :strays(plan) = salon.verdicts[lock] else return
  if salon.is_busy { return }
  fixed = plan.applied_to(salon.setting) catch _ { panic("a correction's plan is never refused") }
  salon.set(fixed, if plan.correction.fix is :remove(_) { none } else { fixed.rollers.size - 1 })
}

pub fn copy_across(from: Size, to: Size) {
  if salon.is_busy { return }
  copied = copied_across(salon.setting, from, to) catch refusal {
    return salon.refuse(explain_copy(refusal, from, to))
  }

  salon.set(copied, none)
}

pub fn remove_all() {
  if not salon.is_busy { salon.set(salon.visit.style.blank(), none) }
}
