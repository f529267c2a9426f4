// How a right roller lies on the picture's curls.
part of curls

// A right roller is wholly in any curl that it touches.
pub proof fn stays_in_its_curl(style: Style, curl: Curl, roller: Roller) {
  require curl.is_in(style) and style.agrees_with(roller) and curl.is_on(roller)
  claim roller.bend() == curl.bend() and curl.start <= roller.start and roller.end() <= curl.end()
}

pub proof fn is_on_one_curl(style: Style, one: Curl, other: Curl, roller: Roller) {
  require one.is_in(style) and other.is_in(style) and style.agrees_with(roller)
  require one.is_on(roller) and other.is_on(roller)
  claim one == other

  stays_in_its_curl(style, one, roller)
}
