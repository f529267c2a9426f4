// The walk-ins, each of whom is known by her level and number.

pub const last_number = 999

pub type Number = Int where 1 <= it <= last_number

pub table Level | label: Str   | locks: Int | fewest_curls: Int | most_curls: Int | spares: Int {
  easy          | "Easy"       | 3          | 1                 | 2               | 0
  tricky        | "Tricky"     | 4          | 2                 | 2               | 2
  outrageous    | "Outrageous" | 5          | 2                 | 3               | 4
}

pub data WalkIn { level: Level, number: Number }

// How she's named in a link, as in "tricky-12".
pub fn WalkIn.code(self) -> Text { "{@level.name}-{@number}" }

pub fn WalkIn.from_code(code: Str) -> WalkIn? {
  claim never panics
  claim terminates

  // No other spelling is taken for hers.
  claim if result is some(walk_in) { walk_in.code() == code }

  (name, digits) = code.cut('-')
  level = try Level.from_name(name)
  walk_in = WalkIn { level, number: try Number.of(try (try digits).to_int()) }
  if walk_in.code() == code { walk_in } else { none }
}
