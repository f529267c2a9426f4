// Finding where a lock first strays from the picture, and what to do about it.
import ./proofs/quarters { has_whole_quarters }
import ./roller { Bend, Quarters, Roller, max_quarters }
import ./setting { Setting }

// Each names a roller by its index in the setting.
pub type Fix =
  | add(roller: Roller)
  | slide(index: Size, roller: Roller)
  | wind(index: Size, roller: Roller)
  | swap(index: Size, roller: Roller)
  | remove(index: Size)

// At `place` the lock does what's `found`, where the picture does what's `wanted`.
pub data Correction { lock: Size, place: Size, found: Bend, wanted: Bend, fix: Fix }

pub fn first_stray(shape: [Bend], picture: [Bend]) -> Size? {
  require shape.size == picture.size
  claim (result is none) == (shape == picture)
  claim if result is some(place) {
    place < shape.size and shape[place] != picture[place] and shape[..place] == picture[..place]
  }

  for place, bend in shape {
    if bend != picture[place] { return place }
  }

  none
}

pub fn correct(setting: Setting, lock: Size, picture: [Bend]) -> Correction? {
  require lock < setting.lengths.size and picture.size == setting.lengths[lock]
  proved require has_whole_quarters(picture)
  claim never panics
  claim terminates

  // There's a correction just when the lock is wrong.
  claim (result is none) == (setting.shape(lock) == picture)

  // It's about a bend that's wrong, and every bend between there and the root is right.
  claim if result is some(it) {
    it.lock == lock
      and it.found == setting.bend_at(lock, it.place)
      and it.wanted == picture[it.place]
      and it.found != it.wanted
      and every earlier in 0..it.place { setting.bend_at(lock, earlier) == picture[earlier] }
  }

  // The fix changes the roller that's on that bend, or puts one there.
  claim if result is some(it) {
    (it.fix.index() is some(index) and setting.rollers[index].holds(lock, it.place))
      or (it.fix.roller() is some(roller) and roller.holds(lock, it.place))
  }

  // It never tells the player to put a wrong curl there, or to touch another lock.
  claim if result is some(it) and it.fix.roller() is some(roller) {
    roller.lock == lock and (not roller.holds(lock, it.place) or roller.bend() == it.wanted)
  }

  claim if result is some(it) and it.fix.index() is some(index) {
    setting.rollers[index].lock == lock
  }

  // Its roller fits on the lock, and straight hair always gets one.
  claim if result is some(it) and it.fix.roller() is some(roller) { setting.is_long_enough(roller) }
  claim if result is some(it) and it.found == :straight {
    it.fix.roller() is some(roller) and roller.holds(lock, it.place)
  }

  // Hair nearer the root is on the fix's roller just when it's on the one that the fix names, and
  // it's curled the same way.
  claim if result is some(it) {
    if it.fix.index() is some(index) and setting.rollers[index].start < it.place {
      it.fix.roller() is some(roller)
        and roller == Roller { ..setting.rollers[index], quarters: roller.quarters }
        and setting.rollers[index].end() >= it.place
        and roller.end() >= it.place
    } else {
      if it.fix.roller() is some(roller) { roller.start >= it.place }
    }
  }

  // Its roller is curled as pictured, unless it's a wrong one that has only been slid.
  claim if result is some(it) and it.fix.roller() is some(roller) {
    is_as_pictured(roller, picture)
      or (it.fix is :slide(index, _)
        and setting.rollers[index].size == roller.size
        and not is_as_pictured(setting.rollers[index], picture))
  }

  // Sliding and winding change nothing else, and a roller from the cart starts at the stray bend.
  claim if result is some(it) {
    match it.fix {
      :add(roller) | :swap(_, roller) => roller.start == it.place
      :slide(index, roller) => roller == Roller { ..setting.rollers[index], start: roller.start }
      :wind(index, roller) => roller
        == Roller { ..setting.rollers[index], quarters: roller.quarters }
      :remove(_) => true
    }
  }

  // It neither names a roller that makes a later curl, nor has one in its way.
  claim if result is some(it) {
    every i, other in setting.rollers {
      if other.lock == lock and makes_a_later_curl(other, it.place, picture) {
        it.fix.index() != some(i)
          and if it.fix.roller() is some(roller) { other.is_clear_of(roller) }
      }
    }
  }

  shape = setting.shape(lock)
  place = try first_stray(shape, picture)

  // The lock strays between quarter turns, so there's a whole one on either side for a roller.
  proof quarters.rollers_turn_whole_quarters(setting, lock)
  proof quarters.parts_between_quarters(shape, picture, place)
  proof quarters.quarters_follow_rollers(setting, lock, place)
  proof quarters.curls_for_a_quarter(picture, place)

  fix = match setting.roller_at(lock, place) {
    some(index) =>
      unless_spare(setting, fix_curl(setting.rollers[index], index, place, picture), picture)
    none => fix_straight(setting, pictured_roller(lock, place, picture), picture)
  }

  Correction { lock, place, found: shape[place], wanted: picture[place], fix }
}

// All the roller's hair is curled as it's pictured, in a curl that begins after `place`.
pub spec fn makes_a_later_curl(roller: Roller, place: Size, picture: [Bend]) -> Bool {
  roller.end() <= picture.size
    and (every wound in roller.start..roller.end() { picture[wound] == roller.bend() })
    and any between in place..roller.start { picture[between] != roller.bend() }
}

// The hair at `place` is on `roller`, and the picture does something else there.
fn fix_curl(roller: Roller, index: Size, place: Size, picture: [Bend]) -> Fix {
  if roller.start < place {
    return :wind(index, Roller { ..roller, quarters: quarters_in(picture, roller.start) })
  }

  if picture[place] != :straight {
    return :swap(index, pictured_roller(roller.lock, place, picture))
  }

  next_curl = picture[place..].find_where(it => it != :straight) else return :remove(index)
  moved = Roller { ..roller, start: place + next_curl }
  is_wanted_there = picture[moved.start] == roller.bend() and moved.end() <= picture.size
  if is_wanted_there { :slide(index, moved) } else { :remove(index) }
}

// A roller that would slide onto a right one is a spare, and comes out instead.
fn unless_spare(setting: Setting, fix: Fix, picture: [Bend]) -> Fix {
  :slide(index, moved) = fix else return fix
  is_spare = setting.rollers.any(it => not it.is_clear_of(moved) and is_as_pictured(it, picture))
  if is_spare { :remove(index) } else { fix }
}

// The hair is straight where `missing` should begin. A neighbor that curls the same way is put to
// use before another roller is taken from the cart, unless it's making a curl of its own.
fn fix_straight(setting: Setting, missing: Roller, picture: [Bend]) -> Fix {
  if setting.roller_at(missing.lock, missing.start - 1) is some(index) {
    before = setting.rollers[index]
    if before.bend() == missing.bend() and before.quarters < max_quarters {
      quarters = min(before.quarters + missing.quarters, max_quarters)
      return :wind(index, Roller { ..before, quarters })
    }
  }

  for place in missing.start..setting.lengths[missing.lock] {
    index = setting.roller_at(missing.lock, place) else continue
    after = setting.rollers[index]
    is_later_curl = picture[missing.start..place].any(it => it != missing.bend())
    if after.bend() != missing.bend() or (is_later_curl and is_as_pictured(after, picture)) {
      break
    }

    return :slide(index, Roller { ..after, start: missing.start })
  }

  :add(missing)
}

pub fn is_as_pictured(roller: Roller, picture: [Bend]) -> Bool {
  roller.end() <= picture.size
    and picture[roller.start..roller.end()].all(it => it == roller.bend())
}

// The roller that makes the picture's curl from `start` on, or as much of it as one roller can.
fn pictured_roller(lock: Size, start: Size, picture: [Bend]) -> Roller {
  :curl(size, winding) = picture[start] else panic("the picture is straight here")
  Roller { lock, start, size, winding, quarters: quarters_in(picture, start) }
}

// Hair that matches up to `start` has turned by whole quarters, so whole quarters are left.
fn quarters_in(picture: [Bend], start: Size) -> Quarters {
  :curl(size, _) = picture[start] else panic("the picture is straight here")
  length = picture[start..].find_where(it => it != picture[start]) else (picture.size - start)
  min(length / size.cm_per_quarter, max_quarters)
}

// The roller that the fix moves, winds, swaps or takes out.
pub fn Fix.index(self) -> Size? {
  match self {
    :add(_) => none
    :slide(index, _) | :wind(index, _) | :swap(index, _) | :remove(index) => index
  }
}

// The roller that the fix leaves in the hair.
pub fn Fix.roller(self) -> Roller? {
  match self {
    :add(roller) | :slide(_, roller) | :wind(_, roller) | :swap(_, roller) => roller
    :remove(_) => none
  }
}
