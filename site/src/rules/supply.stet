// Where a correction gets its roller from.
import ./correction { is_as_pictured }
import ./curls { Curl, curl_at }
import ./roller { Roller, RollerSize }
import ./setting { Setting }
import ./style { Style }

// `own_curl` is the one that's being mended, so it takes the place of the correction's change.
pub type Supply = at_hand | wrong_roller(Roller) | other_curl(Reset) | own_curl(Reset)

// Setting a whole curl on the fewest rollers. One that's already in its place is in neither list.
pub data Reset { curl: Curl, coming_out: List<Roller>, going_in: List<Roller> }

pub fn Supply.coming_out(self) -> List<Roller> {
  match self {
    :at_hand => []
    :wrong_roller(roller) => [roller]
    :other_curl(reset) | :own_curl(reset) => reset.coming_out
  }
}

pub fn Supply.going_in(self) -> List<Roller> {
  match self {
    :at_hand | :wrong_roller(_) => []
    :other_curl(reset) | :own_curl(reset) => reset.going_in
  }
}

// The cart has no roller of the size of `needed`, so one has to come from the hair.
pub fn free_a_roller(style: Style, setting: Setting, needed: Roller) -> Supply {
  if least_right(style, setting, needed.size) is some(roller) { return :wrong_roller(roller) }

  mended = curl_at(style, needed.lock, needed.start)
  match first_spread(style, setting, mended) {
    some(curl) => :other_curl(reset(setting, curl))
    none => :own_curl(reset(setting, mended))
  }
}

pub fn is_wrong(style: Style, roller: Roller) -> Bool {
  not is_as_pictured(roller, style.shape(roller.lock))
}

fn cm_as_pictured(style: Style, roller: Roller) -> Int {
  style.shape(roller.lock)[roller.start..roller.end()].count(it => it == roller.bend())
}

// The wrong roller of a size that the player will miss least.
fn least_right(style: Style, setting: Setting, size: RollerSize) -> Roller? {
  setting.rollers
    .filter(it => it.size == size and is_wrong(style, it))
    .min_by(it => (cm_as_pictured(style, it), it.lock, it.start))
}

// The first other curl of the same size that's on more rollers than it needs.
fn first_spread(style: Style, setting: Setting, mended: Curl) -> Curl? {
  setting.rollers
    .filter(it => it.size == mended.size)
    .map(it => curl_at(style, it.lock, it.start))
    .filter(it => it != mended and it.rollers_used(setting.rollers) > it.rollers_needed())
    .min_by(it => (it.lock, it.start))
}

fn reset(setting: Setting, curl: Curl) -> Reset {
  fewest = curl.fewest_rollers()
  Reset {
    curl,
    coming_out: setting.rollers
      .filter(it => curl.is_on(it) and not fewest.has(it))
      .sorted_by(it => it.start),
    going_in: fewest.filter(it => not setting.rollers.has(it)),
  }
}
