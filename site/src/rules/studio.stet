// Styles that players invent, and the codes that carry them in a link.
import ./curve { Root }
import ./customer { Customer, Looks }
import ./roller { Roller, RollerSize, Winding, max_length, max_quarters }
import ./setting { Cart, Setting }
import ./style { Style }

// Links that have been sent depend on these, so they mustn't change.
const roots = [-80, -40, 0, 40, 80].map(angle => Root { around: angle, heading: angle })
const bare = Setting([16, 18, 20, 18, 16], Cart { small: 6, medium: 6, large: 6, jumbo: 4 })
const digits_per_roller = 4

// The model has no picture, and wears whatever the player thinks of.
pub const model = Customer {
  name: "Kiki",
  title: "Your Own Creation",
  request: "Do your worst! Then send the link to a friend, who gets only my silhouette.",
  thanks: "That's exactly how your friend had it!",
  looks: Looks { hair: (318, 78, 62), skin: "#a96f48", cape: "#f0a030" },
  style: Style(roots, bare),
  origin: :studio,
}

// A dare is the model again, bringing a picture of the style in a link. A code is refused unless
// its rollers all go in, so a link can't ask for the impossible.
pub fn dare_with_code(code: Str) -> Customer? {
  claim never panics
  claim terminates

  Customer {
    ..model,
    title: "A Friend's Dare",
    request: "Your friend did this to me once, and says that you can't do it again.",
    style: Style(roots, try decode(code)),
    origin: :dare(code),
  }
}

// Each roller is one number, in hexadecimal.
pub fn encode(rollers: [Roller]) -> Text {
  rollers.map(it => pack(it).hex(digits_per_roller)).join("")
}

fn decode(code: Str) -> Setting? {
  if code.is_empty() or code.size % digits_per_roller != 0 { return none }
  var setting = copy bare
  for digits in code.bytes.chunks(digits_per_roller) {
    number = try u16.of(try digits.parse_digits(16))
    setting.add(unpack(number)) catch _ { return none }
  }

  setting
}

fn pack(roller: Roller) -> Int {
  place = roller.lock * max_length + roller.start
  curl = Int(roller.size) * Winding.all.size + Int(roller.winding)
  (place * curl_kinds + curl) * max_quarters + roller.quarters - 1
}

const curl_kinds = RollerSize.all.size * Winding.all.size

fn unpack(number: Int) -> Roller {
  curl = number / max_quarters % curl_kinds
  place = number / max_quarters / curl_kinds
  Roller {
    lock: place / max_length,
    start: place % max_length,
    size: RollerSize.all[curl / Winding.all.size],
    winding: Winding.all[curl % Winding.all.size],
    quarters: number % max_quarters + 1,
  }
}
