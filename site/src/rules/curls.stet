// The curls in a picture, and the fewest rollers that make each.
import ./roller { Bend, Place, Roller, RollerSize, Winding, max_quarters }
import ./style { Style }

// A stretch of the picture that bends one way, for as far as it does.
pub data Curl { lock: Size, start: Place, size: RollerSize, winding: Winding, quarters: Size }

pub fn Curl.end(self) -> Int { @start + @size.cm_per_quarter * @quarters }
pub fn Curl.bend(self) -> Bend { :curl(@size, @winding) }

// Whether any of its hair is on the roller.
pub fn Curl.is_on(self, roller: Roller) -> Bool {
  @lock == roller.lock and @start < roller.end() and roller.start < @end()
}

pub fn curl_at(style: Style, lock: Size, place: Size) -> Curl {
  picture = style.shape(lock)
  bend = picture[place]
  :curl(size, winding) = bend else panic("the picture is straight here")
  var start = place, end = place + 1
  while start > 0 and picture[start - 1] == bend { start -= 1 }
  while end < picture.size and picture[end] == bend { end += 1 }
  Curl { lock, start, size, winding, quarters: (end - start) / size.cm_per_quarter }
}

pub fn Curl.rollers_needed(self) -> Size { @quarters.ceil_div(max_quarters) }

// From the root end on, each roller is full, and the last takes what's left.
pub fn Curl.fewest_rollers(self) -> List<Roller> {
  List.filled_by(@rollers_needed(), index => Roller {
    lock: @lock,
    start: @start + @size.cm_per_quarter * max_quarters * index,
    size: @size,
    winding: @winding,
    quarters: min(@quarters - max_quarters * index, max_quarters),
  })
}
