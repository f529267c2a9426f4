// Reading what's painted on the mirror from its pixels, so that no slip in the painting goes unseen.
import test_tabs { TestColor }
import ../rules/curve { Point }
import ./sketch { Glass }

const columns = 5
const rows = 7

// Rough shapes of the signs in a bold font. Each sign that's seen is read as the nearest of these.
const signs = "0123456789cmABCDE"
const shapes: List<Text> = [
  ".###. ###.. ####. ####. ..##. ##### .#### ##### .###. .###. .#### ####. ..#.. ####. .#### ####. #####",
  "##.## ..#.. ...## ...## .###. ##... ##... ...## ##.## ##.## ##... ##### .###. ##.## ##... ##.## ##...",
  "##.## ..#.. ...## ...## .#.#. ####. ####. ...#. ##.## ##.## ##... #.#.# .#.#. ##.## ##... ##.## ##...",
  "##.## ..#.. ..##. .###. #..#. ...## ##.## ..##. .###. ##.## ##... #.#.# .#.#. ####. ##... ##.## #####",
  "##.## ..#.. .##.. ...## ##### ...## ##.## ..#.. ##.## .#### ##... #.#.# .###. ##.## ##... ##.## ##...",
  "##.## ..#.. ##... ...## ##### ...## ##.## .##.. ##.## ...## ##... #.#.# ##.## ##.## ##... ##.## ##...",
  ".###. ##### ##### ####. ...#. ####. .###. .##.. .###. ####. .#### #.#.# #...# ####. .#### ####. #####",
]

// The font's height is this many dots.
const dots_high = 24.0

// Where there's lettering, as a list of columns from left to right.
type Dots = List<List<Bool>>

// How some lettering is painted: its font's height in centimeters, half of its room in those
// heights, and the signs that it may have.
pub data Lettering { height: F64, half_width: F64, alphabet: Text }

// The signs round a point, without any spaces.
pub fn read(glass: Glass, center: Point, lettering: Lettering, is_lit: fn(TestColor) -> Bool) -> Text {
  dot = lettering.height / dots_high
  reach = (lettering.half_width * dots_high).to_int_clamped()
  var text = "", sign = Dots()
  for x in -reach..=reach {
    column = List.filled_by(25, y => is_lit(glass.color(center + Point { x: F64(x), y: F64(y - 12) } * dot)))
    if column.has(true) { sign.push(copy column) }
    if (x == reach or not column.has(true)) and not sign.is_empty() {
      text.push(nearest(sign, lettering.alphabet))
      sign.clear()
    }
  }

  text
}

fn nearest(sign: Dots, alphabet: Str) -> u8 {
  top = sign.filter_map(it => it.find(true)).min() else 0
  height = (sign.filter_map(it => it.find_last_where(is_lit => is_lit)).max() else 0) - top + 1
  closest = alphabet.bytes.min_by(candidate => {
    at = (signs.find(candidate) else panic("that sign has no shape")) * (columns + 1)
    var misses = 0
    for x, column in sign {
      for y in 0..height {
        shaped = shapes[(2 * y + 1) * rows / (2 * height)][at + (2 * x + 1) * columns / (2 * sign.size)]
        misses += Int(column[top + y] != (shaped == '#'))
      }
    }

    misses
  })

  closest else panic("the alphabet is empty")
}
