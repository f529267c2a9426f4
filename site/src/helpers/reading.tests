// Reading what's painted on the mirror from its pixels, so that no slip in the painting goes
// unseen.
import test_tabs { TestColor }
import ../rules/curve { Point }
import ./sketch { Glass }

const columns = 5
const rows = 7

// Rough shapes of the signs in a bold font. Each sign that's seen is read as the nearest of these.
const signs = "0123456789cmABCDE"

const shapes: List<Text> = [
  ".###. ###.. ####. ####. ..##. ##### .#### ##### .###. .###. .#### ####. ..#.. ####. .#### ####. #####",
  "##.## ..#.. ...## ...## .###. ##... ##... ...## ##.## ##.## ##... ##### .###. ##.## ##... ##.## ##...",
  "##.## ..#.. ...## ...## .#.#. ####. ####. ...#. ##.## ##.## ##... #.#.# .#.#. ##.## ##... ##.## ##...",
  "##.## ..#.. ..##. .###. #..#. ...## ##.## ..##. .###. ##.## ##... #.#.# .#.#. ####. ##... ##.## #####",
  "##.## ..#.. .##.. ...## ##### ...## ##.## ..#.. ##.## .#### ##... #.#.# .###. ##.## ##... ##.## ##...",
  "##.## ..#.. ##... ...## ##### ...## ##.## .##.. ##.## ...## ##... #.#.# ##.## ##.## ##... ##.## ##...",
  ".###. ##### ##### ####. ...#. ####. .###. .##.. .###. ####. .#### #.#.# #...# ####. .#### ####. #####",
]

// The font's height is this many dots.
const dots_high = 24.0

// Where there's lettering, as a list of columns from left to right.
type Dots = List<List<Bool>>

// How some lettering is painted: its font's height in centimeters, half of its room in those
// heights, and the signs that it may have.
pub data Lettering { height: F64, half_width: F64, alphabet: Text }

// The signs round a point, without any spaces.
pub fn read(
  glass: Glass,
  center: Point,
  lettering: Lettering,
  is_lit: fn(TestColor) -> Bool,
) -> Text {
  dot = lettering.height / dots_high
  reach = (lettering.half_width * dots_high).to_int_clamped()
  var text = "", sign = Dots()
  for x in -reach..=reach {
    column = List.filled_by(
      25,
      y => is_lit(glass.color(center + Point { x: F64(x), y: F64(y - 12) } * dot)),
    )
    if column.has(true) { sign.push(copy column) }
    if (x == reach or not column.has(true)) and not sign.is_empty() {
      text.push(nearest(sign, lettering.alphabet))
      sign.clear()
    }
  }

  text
}

fn nearest(seen: Dots, alphabet: Str) -> u8 {
  top = seen.filter_map(it => it.find(true)).min() else 0
  bottom = seen.filter_map(it => it.find_last_where(is_lit => is_lit)).max() else 0
  sign: Dots = seen.map(column => copy column[top..=bottom])
  closest = alphabet.bytes.min_by(candidate => difference(sign, shape_of(candidate)))
  closest else panic("the alphabet is empty")
}

fn shape_of(sign: u8) -> Dots {
  left = (signs.find(sign) else panic("that sign has no shape")) * (columns + 1)
  List.filled_by(columns, x => shapes.map(row => row[left + x] == '#'))
}

// The share of dots that differ once the shape is stretched over the sign, and how far apart their
// holes are. In a bold font, it takes the holes to tell 0, 6, 8 and 9 apart.
fn difference(sign: Dots, shape: Dots) -> F64 {
  (width, height) = (sign.size, sign[0].size)
  var misses = 0
  for x, column in sign {
    for y, is_lit in column {
      misses += Int(
        is_lit != shape[(2 * x + 1) * columns / (2 * width)][(2 * y + 1) * rows / (2 * height)]
      )
    }
  }

  (seen, shaped) = (holes(sign), holes(shape))
  if seen.size != shaped.size { return 9.0 }
  var apart = 0.0
  for i, hole in seen { apart += (hole - shaped[i]).abs() }
  F64(misses) / F64(width * height) + apart
}

// How far down a sign the middle of each of its holes is, from 0 to 1.
fn holes(take sign: Dots) -> List<F64> {
  var found = List<F64>()
  for y in 0..sign[0].size {
    for x in 0..sign.size {
      if sign[x][y] { continue }
      if flood(edit sign, x, y) is some(last) {
        found.push(F64(y + last + 1) / 2.0 / F64(sign[0].size))
      }
    }
  }

  found
}

// Lights a dark patch, and returns its lowest row, or none if it's open to the outside.
fn flood(edit sign: Dots, x: Int, y: Int) -> Int? {
  var waiting: List<(Int, Int)> = [(x, y)], lowest = y, is_open = false
  while waiting.pop() is some((column, row)) {
    if not (0 <= column < sign.size and 0 <= row < sign[0].size) {
      is_open = true
    } else if not sign[column][row] {
      sign[column][row] = true
      lowest = max(lowest, row)
      waiting.extend([(column - 1, row), (column + 1, row), (column, row - 1), (column, row + 1)])
    }
  }

  if is_open { none } else { lowest }
}
