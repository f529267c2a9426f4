// Why a copy changes only the opposite lock.
part of copying

// Putting rollers on a lock in place of its own leaves the other locks alone. Unless they're the
// ones that it had, some roller is new or some roller is gone.
proof fn changes_just_that_lock(before: [Roller], lock: Size, going_in: [Roller]) {
  require every roller in going_in { roller.lock == lock }

  spec own = before.filter(it => it.lock == lock)
  spec others = before.filter(it => it.lock != lock)
  spec after = others + going_in
  claim after.filter(it => it.lock != lock) == others
  claim every it in going_in { after.has(it) and (own.has(it) or not before.has(it)) }
  claim every it in own { before.has(it) and (going_in.has(it) or not after.has(it)) }
}
