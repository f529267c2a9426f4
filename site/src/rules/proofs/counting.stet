// Why a roller can always be freed: the cart has enough to make every curl on its fewest rollers.
import ../curls { Curl, curl_at }
import ../roller { Roller, RollerSize, are_apart, max_quarters }
import ../setting { Setting }
import ../style { Style }

pub spec fn are_right(style: Style, rollers: [Roller], size: RollerSize) -> Bool {
  every roller in rollers { roller.size != size or style.agrees_with(roller) }
}

// If the cart is out of a size, and no other curl has one too many, then this one has all it needs.
pub proof fn has_its_share(style: Style, setting: Setting, mended: Curl) {
  require style.suits(setting) and mended.is_in(style)
  require setting.left_on_cart(mended.size) == 0 and are_right(style, setting.rollers, mended.size)
  require every curl: Curl {
    if curl.is_in(style) and curl.size == mended.size and curl != mended {
      curl.rollers_used(setting.rollers) <= curl.rollers_needed()
    }
  }

  claim mended.rollers_used(setting.rollers) >= mended.rollers_needed()

  spec recipe = style.solution().rollers
  spec ours = off(mended, setting.rollers)
  spec theirs = off(mended, recipe)
  prove are_right(style, recipe, mended.size)
  prove every curl: Curl {
    if curl.is_in(style) and curl.size == mended.size {
      curl.rollers_used(ours) <= curl.rollers_used(theirs)
    }
  } by {
    leaves_other_curls(style, setting.rollers, mended, curl)
    leaves_other_curls(style, recipe, mended, curl)
    recipe_has_enough(style, curl)
  }

  is_outnumbered(style, ours, theirs, mended.size)
  splits_the_count(setting.rollers, mended)
  splits_the_count(recipe, mended)
  recipe_has_enough(style, mended)
}

spec fn off(curl: Curl, rollers: [Roller]) -> [Roller] { rollers.filter(it => not curl.uses(it)) }

proof fn splits_the_count(rollers: [Roller], curl: Curl) {
  claim rollers.count(it => it.size == curl.size)
    == off(curl, rollers).count(it => it.size == curl.size) + curl.rollers_used(rollers)
}

proof fn leaves_other_curls(style: Style, rollers: [Roller], gone: Curl, curl: Curl) {
  require gone.is_in(style) and curl.is_in(style) and are_right(style, rollers, curl.size)
  claim curl.rollers_used(off(gone, rollers))
    == if curl == gone { 0 } else { curl.rollers_used(rollers) }

  prove every roller in rollers {
    if gone.uses(roller) and curl.uses(roller) { gone == curl }
  } by {
    curls.is_on_one_curl(style, gone, curl, roller)
  }
}

// Right rollers can be counted a curl at a time.
proof fn is_outnumbered(style: Style, ours: [Roller], theirs: [Roller], size: RollerSize) {
  require are_right(style, ours, size) and are_right(style, theirs, size)
  require every curl: Curl {
    if curl.is_in(style) and curl.size == size {
      curl.rollers_used(ours) <= curl.rollers_used(theirs)
    }
  }

  claim ours.count(it => it.size == size) <= theirs.count(it => it.size == size)
  decreases ours.size

  if ours.first_where(it => it.size == size) is some(roller) {
    prove style.bend_at(roller.lock, roller.start) == roller.bend()
    spec first = curl_at(style, roller.lock, roller.start)
    prove every curl: Curl {
      if curl.is_in(style) and curl.size == size {
        curl.rollers_used(off(first, ours)) <= curl.rollers_used(off(first, theirs))
      }
    } by {
      leaves_other_curls(style, ours, first, curl)
    }

    is_outnumbered(style, off(first, ours), off(first, theirs), size)

    // Each side has the rollers on the first curl, and those off it.
    splits_the_count(ours, first)
    splits_the_count(theirs, first)
  }
}

proof fn recipe_has_enough(style: Style, curl: Curl) {
  require curl.is_in(style)
  claim curl.rollers_used(style.solution().rollers) >= curl.rollers_needed()

  recipe_reaches(style, curl, curl.end())
}

// No roller holds more than four quarter turns of the way to `place`.
proof fn recipe_reaches(style: Style, curl: Curl, place: Int) {
  require curl.is_in(style) and curl.start <= place <= curl.end()

  spec recipe = style.solution().rollers
  claim recipe.count(it => curl.uses(it) and it.start < place) * max_quarters
      * curl.size.cm_per_quarter
    >= place - curl.start

  decreases place

  if place > curl.start {
    prove style.bend_at(curl.lock, place - 1) == curl.bend()
    if style.solution().roller_at(curl.lock, place - 1) is some(index) {
      spec last = recipe[index]
      recipe_reaches(style, curl, last.start)

      // The roller that holds the last centimeter is one more than those before it.
      counts_more(
        recipe,
        last,
        it => curl.uses(it) and it.start < last.start,
        it => curl.uses(it) and it.start < place,
      )
    }
  }
}

pub proof fn counts_more(
  rollers: [Roller],
  extra: Roller,
  few: fn(Roller) -> Bool,
  more: fn(Roller) -> Bool,
) {
  require every roller in rollers { more(roller) or not few(roller) }
  require rollers.has(extra) and more(extra) and not few(extra)
  claim rollers.count(few) < rollers.count(more)
}

// No roller is in the hair twice, so each one that two lists share takes a place in the second.
pub proof fn share_as_many(rollers: [Roller], others: [Roller]) {
  require are_apart(rollers)
  claim rollers.count(it => others.has(it)) <= others.count(it => rollers.has(it))

  if others.last() is some(last) {
    spec rest = others[..others.size - 1]
    share_as_many(rollers, rest)
  }
}
