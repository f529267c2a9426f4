// The walk-ins, each of whom is known by her level and number.

pub const last_number = 999

pub type Number = Int where 1 <= it <= last_number

pub table Level | label: Str | locks: Int | fewest_curls: Int | most_curls: Int | spares: Int {
  easy | "Easy" | 3 | 1 | 2 | 0
  tricky | "Tricky" | 4 | 2 | 2 | 2
  outrageous | "Outrageous" | 5 | 2 | 3 | 4
}

pub data WalkIn { level: Level, number: Number }
