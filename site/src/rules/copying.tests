import ../helpers/shorthand { left, right }
import ./roller { Winding }
import ./setting { Cart }

fn head_with(rollers: [Roller]) -> Setting {
  Setting([14, 10, 8], Cart { small: 4, medium: 2, large: 1 }).exchanged([], rollers)
}

fn opposites(locks: Int) -> List<Size?> {
  setting = Setting(List.filled(locks, 10), Cart {})
  List.filled_by(locks, lock => opposite_lock(setting, lock))
}

test "locks pair off from the outside in, and a middle one is left over" {
  expect opposites(2) == [some(1), some(0)]
  expect opposites(3) == [some(2), none, some(0)]
  expect opposites(4) == [some(3), some(2), some(1), some(0)]
  expect opposites(5) == [some(4), some(3), none, some(1), some(0)]
}

test "a copy may reach the other lock's tip, and no further" {
  expect copied_across(head_with([right(0, :medium, 4, 2)]), 0, 2).rollers
    == [right(0, :medium, 4, 2), left(2, :medium, 4, 2)]
  expect copied_across(head_with([right(0, :medium, 5, 2)]), 0, 2) fails CopyRefusal.too_short
}

test "a copy may use the other lock's rollers, and not a third lock's" {
  expect copied_across(head_with([left(2, :medium, 0, 1), left(0, :medium, 3, 1)]), 0, 2).rollers
    == [left(0, :medium, 3, 1), right(2, :medium, 3, 1)]
  third_has_it = head_with([left(1, :medium, 0, 1), left(0, :medium, 3, 1)])
  expect copied_across(third_has_it, 0, 2) fails CopyRefusal.too_few(:medium)
}

test "a lock that's too short is named before the cart, since no roller would help" {
  setting = head_with([right(0, :large, 0, 1), right(0, :small, 12, 1)])
  expect copied_across(setting, 0, 2) fails CopyRefusal.too_short
}

test "rollers that are already there keep their order, but the same shape isn't enough" {
  pair: List<Roller> = [right(0, :small, 0, 1), right(0, :small, 1, 1)]
  there = head_with([left(2, :small, 1, 1), left(2, :small, 0, 1)] + pair)
  expect copied_across(there, 0, 2) == there
  expect copied_across(head_with([left(2, :small, 0, 2)] + pair), 0, 2).rollers
    == pair + [left(2, :small, 0, 1), left(2, :small, 1, 1)]
}

// A slow model of a copy, made one roller at a time. It gives none if any roller won't go in.
fn copied_by_hand(setting: Setting, from: Size, to: Size) -> Setting? {
  var copied = copy setting
  while copied.rollers.find_where(it => it.lock == to) is some(index) { copied.remove(index) }
  for roller in setting.rollers {
    if roller.lock != from { continue }
    winding = if roller.winding == :clockwise { Winding.counterclockwise } else { :clockwise }
    copied.add(Roller { ..roller, lock: to, winding }) catch _ { return none }
  }

  copied
}

fn in_order(setting: Setting) -> List<Roller> {
  setting.rollers.sorted_by(it => (it.lock, it.start))
}

test "a copy comes to the same as doing it by hand, and a second one changes nothing" (
  rollers: List<Roller>,
) {
  var setting = Setting([30, 17, 12, 24, 30], Cart { small: 5, medium: 4, large: 3, jumbo: 2 })
  for roller in rollers {
    setting.add(Roller { ..roller, lock: roller.lock % 5 }) catch _ { continue }
  }

  for (from, to) in [(0, 4), (1, 3), (3, 1), (4, 0)] {
    copied = copied_across(setting, from, to) catch _ {
      expect copied_by_hand(setting, from, to) is none
      continue
    }

    expect copied_by_hand(setting, from, to).map(in_order) == some(in_order(copied))
    expect copied_across(copied, from, to) == copied and copied_across(copied, to, from) == copied
  }
}
