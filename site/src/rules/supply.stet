// Where a correction gets its roller from.
import ./curls { Curl, curl_at }
import ./proofs/counting { are_right }
import ./roller { Roller, RollerSize, are_apart, max_length }
import ./setting { Setting }
import ./style { Style }

part proofs/supply

// `own_curl` is the one that's being mended, so it takes the place of the correction's change.
pub type Supply = at_hand | wrong_roller(Roller) | other_curl(Reset) | own_curl(Reset)

// Setting a whole curl on the fewest rollers. One that's already in its place is in neither list.
pub data Reset { curl: Curl, coming_out: List<Roller>, going_in: List<Roller> }

pub fn Supply.coming_out(self) -> List<Roller> {
  match self {
    :at_hand => []
    :wrong_roller(roller) => [roller]
    :other_curl(reset) | :own_curl(reset) => reset.coming_out
  }
}

pub fn Supply.going_in(self) -> List<Roller> {
  match self {
    :at_hand | :wrong_roller(_) => []
    :other_curl(reset) | :own_curl(reset) => reset.going_in
  }
}

// The curl that it sets again.
pub spec fn Supply.curl(self) -> Curl? {
  if self is :other_curl(reset) | :own_curl(reset) { reset.curl } else { none }
}

// The cart has no roller of the size of `needed`, so one has to come from the hair.
pub fn free_a_roller(style: Style, setting: Setting, needed: Roller) -> Supply {
  proved require style.suits(setting) and style.agrees_with(needed)
  proved require setting.left_on_cart(needed.size) == 0
  claim never panics
  claim terminates
  claim result.provides(style, setting, needed)

  if least_right(style, setting, needed.size) is some(roller) { return :wrong_roller(roller) }

  mended = curl_at(style, needed.lock, needed.start)
  if first_spread(style, setting, mended) is some(curl) {
    proof if curl.is_on(needed) { curls.is_on_one_curl(style, curl, mended, needed) }
    return :other_curl(reset(setting, curl))
  }

  proof counting.has_its_share(style, setting, mended)
  :own_curl(reset(setting, mended))
}

// It does the job, whichever kind it is.
pub spec fn Supply.provides(self, style: Style, setting: Setting, needed: Roller) -> Bool {
  match self {
    :at_hand => false
    :wrong_roller(roller) =>
      setting.rollers.has(roller) and roller.size == needed.size and not style.agrees_with(roller)
    :other_curl(reset) => reset.is_for(setting)
      and reset.curl.is_in(style)
      and reset.curl.size == needed.size
      and not reset.curl.is_on(needed)
      and reset.curl.rollers_used(setting.rollers) > reset.curl.rollers_needed()
    :own_curl(reset) => reset.is_for(setting)
      and reset.curl.is_in(style)
      and reset.curl.size == needed.size
      and reset.curl.is_on(needed)
      and reset.curl.rollers_used(setting.rollers) >= reset.curl.rollers_needed()
  }
}

// It leaves the curl on its fewest rollers, and touches no other.
pub spec fn Reset.is_for(self, setting: Setting) -> Bool {
  fewest = @curl.fewest_rollers()
  (every roller: Roller {
    @coming_out.has(roller)
      == (setting.rollers.has(roller) and @curl.is_on(roller) and not fewest.has(roller))
  }) and @going_in == fewest.filter(it => not setting.rollers.has(it))
}

// How many of the roller's centimeters are curled as pictured.
fn cm_right(style: Style, roller: Roller) -> Int {
  claim never panics
  claim terminates
  claim result == range_list(roller.start, roller.end())
    .count(it => style.bend_at(roller.lock, it) == roller.bend())
  claim (result == roller.span()) == style.agrees_with(roller)

  var count = 0
  for place in roller.start..roller.end() {
    if style.bend_at(roller.lock, place) == roller.bend() { count += 1 }
  }

  count
}

// The wrong roller of a size that the player will miss least.
fn least_right(style: Style, setting: Setting, size: RollerSize) -> Roller? {
  claim never panics
  claim terminates
  claim (result is none) == are_right(style, setting.rollers, size)
  claim if result is some(chosen) {
    setting.rollers.has(chosen) and chosen.size == size and not style.agrees_with(chosen)
  }

  // No other has less hair right, or as little and comes before it.
  claim every other in setting.rollers {
    if other.size == size and not style.agrees_with(other) {
      result is some(chosen)
        and (cm_right(style, chosen), chosen.lock, chosen.start)
          <= (cm_right(style, other), other.lock, other.start)
    }
  }

  setting.rollers
    .filter(it => it.size == size and cm_right(style, it) < it.span())
    .min_by(it => (cm_right(style, it), it.lock, it.start))
}

// The first other curl of the same size that's on more rollers than it needs.
fn first_spread(style: Style, setting: Setting, mended: Curl) -> Curl? {
  proved require are_right(style, setting.rollers, mended.size)
  claim never panics
  claim terminates
  claim if result is some(curl) { is_spread(style, setting, mended, curl) }
  claim every curl: Curl {
    if is_spread(style, setting, mended, curl) {
      result is some(first) and (first.lock, first.start) <= (curl.lock, curl.start)
    }
  }

  used = setting.rollers
    .filter(it => it.size == mended.size)
    .map(it => curl_at(style, it.lock, it.start))
  prove every curl: Curl {
    if is_spread(style, setting, mended, curl) { used.has(curl) }
  } by {
    if setting.rollers.first_where(it => curl.uses(it)) is some(roller) {
      curls.is_on_one_curl(style, curl, curl_at(style, roller.lock, roller.start), roller)
    }
  }

  used
    .filter(it => it != mended and it.rollers_used(setting.rollers) > it.rollers_needed())
    .min_by(it => (it.lock, it.start))
}

spec fn is_spread(style: Style, setting: Setting, mended: Curl, curl: Curl) -> Bool {
  curl.is_in(style)
    and curl.size == mended.size
    and curl != mended
    and curl.rollers_used(setting.rollers) > curl.rollers_needed()
}

fn reset(setting: Setting, curl: Curl) -> Reset {
  proved require curl.end() <= max_length
  claim never panics
  claim terminates
  claim result.curl == curl and result.is_for(setting)

  fewest = curl.fewest_rollers()
  Reset {
    curl,
    coming_out: setting.rollers
      .filter(it => curl.is_on(it) and not fewest.has(it))
      .sorted_by(it => it.start),
    going_in: fewest.filter(it => not setting.rollers.has(it)),
  }
}
