// Rollers, and what they do to hair. Hair is measured in whole centimeters from its root.
import json { Json }

pub const max_length = 30
pub const max_quarters = 4

pub type Length = Int where 1 <= it <= max_length
pub type Place = Int where 0 <= it < max_length
pub type Quarters = Int where 1 <= it <= max_quarters

// A wider roller takes more hair to go a quarter of the way round it.
pub table RollerSize | cm_per_quarter: Int | label: Str | color: Literal {
  small              | 1                   | "Small"    | "#ffd95a"
  medium             | 2                   | "Medium"   | "#7fd3f7"
  large              | 3                   | "Large"    | "#ffa3c7"
  jumbo              | 4                   | "Jumbo"    | "#9be08c"
}

// Which way the hair turns in the mirror, as you follow it from the root.
pub table Winding  | label: Str {
  counterclockwise | "Counterclockwise"
  clockwise        | "Clockwise"
}

pub fn Winding.opposite(self) -> Winding {
  if self == :clockwise { :counterclockwise } else { :clockwise }
}

// What one centimeter of hair does once it's dry.
pub type Bend = straight | curl(size: RollerSize, winding: Winding)

pub data Roller { lock: Size, start: Place, size: RollerSize, winding: Winding, quarters: Quarters }

pub Roller is Json

// A roller as it comes off the cart.
pub fn Roller.fresh(lock: Size, size: RollerSize) -> Roller {
  Roller { lock, start: 0, size, winding: :clockwise, quarters: 1 }
}

// How much hair is wound on the roller.
pub fn Roller.span(self) -> Int { @size.cm_per_quarter * @quarters }

pub fn Roller.end(self) -> Int { @start + @span() }
pub fn Roller.bend(self) -> Bend { :curl(@size, @winding) }

// Whether the centimeter that begins at `place` is wound on this roller.
pub fn Roller.holds(self, lock: Int, place: Int) -> Bool {
  @lock == lock and @start <= place < @end()
}

pub fn Roller.is_clear_of(self, other: Roller) -> Bool {
  // Two rollers are clear just when no centimeter is on both.
  claim result == not any place in @start..@end() { other.holds(@lock, place) }

  @lock != other.lock or @end() <= other.start or other.end() <= @start
}

pub spec fn are_apart(rollers: [Roller]) -> Bool {
  every i in 0..rollers.size {
    every j in 0..rollers.size { i == j or rollers[i].is_clear_of(rollers[j]) }
  }
}
