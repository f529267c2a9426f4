// A short way to write a roller, as in `right(b, :medium, 4, 3)`.
import ../rules/roller { Place, Quarters, Roller, RollerSize }

// The locks, by their letters.
pub const a = 0
pub const b = 1
pub const c = 2
pub const d = 3
pub const e = 4

pub fn right(lock: Size, size: RollerSize, start: Place, quarters: Quarters) -> Roller {
  Roller { lock, start, size, winding: :clockwise, quarters }
}

pub fn left(lock: Size, size: RollerSize, start: Place, quarters: Quarters) -> Roller {
  Roller { lock, start, size, winding: :counterclockwise, quarters }
}
