// Who each walk-in is: her name, her looks and what she says.
import ./customer { Customer, Looks }
import ./inventing { Cut, cut_of, invent }
import ./walk_in { WalkIn, last_number }

// No two of these lists' sizes share a factor, so it's long before the same mix comes round again.
const names: List<Text> = [
  "Mabel", "Zora", "Ines", "Prudence", "Yuki", "Coco", "Hattie", "Amara", "Greta", "Priya",
  "Winnie", "Farah", "Opal", "Mei", "Tallulah", "Noor", "Edie", "Paloma", "Sigrid", "Imani",
  "Bernice", "Leila", "Fifi", "Carmen", "Thandi", "Maud", "Rosa", "Anouk", "Vera",
]

const skins: List<Text> = ["#fbd3b8", "#8d5a3c", "#e3a97e", "#6f4630", "#c98a5e"]

const capes: List<Text> = [
  "#2a9d96", "#f4b63f", "#7d6bd0", "#e2607b", "#3f9d6b", "#ef6f5a", "#3f7fc9", "#8a3f8f",
]

const thanks: List<Text> = [
  "And to think that I only came in out of the rain!",
  "I shall take the long way home, past all the windows.",
  "Perfect. Next time I may even make an appointment.",
]

table request_for(cut: Cut) -> Str {
  :fountain   => "I passed a fountain on the way here, and it gave me an idea."
  :wings      => "Something with wings, please. I've missed my bus."
  :cascade    => "I want it to tumble, but on purpose."
  :chandelier => "Think of a chandelier, and then don't hold back."
  :sunburst   => "It's been gray all week. Somebody has to be the sun."
  :tulip      => "The flower show is at noon, and I intend to win it."
  :flip       => "Turn the ends up, dear. I could do with the cheering."
}

pub fn walk_in_customer(walk_in: WalkIn) -> Customer {
  turn = Int(walk_in.level) * last_number + walk_in.number - 1
  Customer {
    name: names[turn % names.size],
    title: "{walk_in.level.label} No. {walk_in.number}",
    request: request_for(cut_of(walk_in)),
    thanks: thanks[turn % thanks.size],
    looks: Looks {
      // Each hue is far round the wheel from the one before.
      hair: ((10 + 137 * turn) % 360, 72, 58),
      skin: skins[turn % skins.size],
      cape: capes[turn % capes.size],
    },
    style: invent(walk_in),
    origin: :walk_in(walk_in),
  }
}
