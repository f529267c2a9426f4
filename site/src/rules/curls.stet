// The curls in a picture, and the fewest rollers that make each.
import ./proofs/quarters
import ./roller { Bend, Place, Roller, RollerSize, Winding, are_apart, max_length, max_quarters }
import ./style { Style }

part proofs/curls

// A stretch of the picture that bends one way, for as far as it does.
pub data Curl { lock: Size, start: Place, size: RollerSize, winding: Winding, quarters: Size }

pub fn Curl.end(self) -> Int { @start + @size.cm_per_quarter * @quarters }
pub fn Curl.bend(self) -> Bend { :curl(@size, @winding) }

// Whether any of its hair is on the roller.
pub fn Curl.is_on(self, roller: Roller) -> Bool {
  @lock == roller.lock and @start < roller.end() and roller.start < @end()
}

// The picture bends that way all along it, and not on either side.
pub spec fn Curl.is_in(self, style: Style) -> Bool {
  @quarters > 0
    and @lock < style.roots.size
    and @end() <= style.solution().lengths[@lock]
    and (every place in @start..@end() { style.bend_at(@lock, place) == @bend() })
    and style.bend_at(@lock, @start - 1) != @bend()
    and style.bend_at(@lock, @end()) != @bend()
}

pub fn curl_at(style: Style, lock: Size, place: Size) -> Curl {
  require style.bend_at(lock, place) != :straight
  claim never panics
  claim terminates
  claim result.is_in(style) and result.lock == lock and result.start <= place < result.end()

  picture = style.shape(lock)
  bend = picture[place]
  :curl(size, winding) = bend else panic("the picture is straight here")
  var start = place, end = place + 1
  while start > 0 and picture[start - 1] == bend {
    invariant 0 <= start <= place and every cm in start..end { picture[cm] == bend }

    start -= 1
  }

  while end < picture.size and picture[end] == bend {
    invariant place < end <= picture.size and every cm in start..end { picture[cm] == bend }

    end += 1
  }

  proof quarters.curls_by_whole_quarters(picture, start, end, size)
  Curl { lock, start, size, winding, quarters: (end - start) / size.cm_per_quarter }
}

pub fn Curl.uses(self, roller: Roller) -> Bool { roller.size == @size and @is_on(roller) }
pub fn Curl.rollers_used(self, rollers: [Roller]) -> Int { rollers.count(it => @uses(it)) }

pub fn Curl.rollers_needed(self) -> Size { @quarters.ceil_div(max_quarters) }

// From the root end on, each roller is full, and the last takes what's left.
pub fn Curl.fewest_rollers(self) -> List<Roller> {
  require @end() <= max_length
  claim never panics
  claim result.size == @rollers_needed() and are_apart(result)

  // They're wound with all of the curl's hair, and with no other.
  claim every roller in result {
    roller.lock == @lock
      and roller.bend() == @bend()
      and @start <= roller.start
      and roller.end() <= @end()
  }

  claim every place in @start..@end() { result.any(it => it.holds(@lock, place)) }
  claim every i in 0..result.size - 1 {
    result[i].quarters == max_quarters and result[i].end() == result[i + 1].start
  }

  List.filled_by(@rollers_needed(), index => Roller {
    lock: @lock,
    start: @start + @size.cm_per_quarter * max_quarters * index,
    size: @size,
    winding: @winding,
    quarters: min(@quarters - max_quarters * index, max_quarters),
  })
}
