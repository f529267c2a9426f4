// The appointment book. Each style is written as its locks, from root to tip.
import ./curve { Root }
import ./roller { Quarters, Roller, RollerSize, Winding }
import ./setting { Cart, Setting }
import ./style { Style }

// What a customer looks like. Hair is a hue, a saturation and a lightness.
pub data Looks { hair: (Int, Int, Int), skin: Text, cape: Text }

pub data Customer {
  name: Text,
  title: Text,
  request: Text,
  thanks: Text,
  looks: Looks,
  style: Style,
}

type Piece = straight(Int) | curl(RollerSize, Winding, Quarters)
type Tress { root: Root, pieces: List<Piece> }

fn right(size: RollerSize, quarters: Quarters) -> Piece { :curl(size, :clockwise, quarters) }
fn left(size: RollerSize, quarters: Quarters) -> Piece { :curl(size, :counterclockwise, quarters) }

fn tress(around: Int, heading: Int, pieces: [Piece]) -> List<Tress> {
  [Tress { root: Root { around, heading }, pieces }]
}

// A lock, and its mirror image on the other side of the head.
fn pair(around: Int, heading: Int, pieces: [Piece]) -> List<Tress> {
  mirrored = pieces.map(piece => match piece {
    :straight(_) => piece
    :curl(size, winding, quarters) => :curl(size, winding.opposite(), quarters)
  })

  tress(-around, -heading, mirrored) + tress(around, heading, pieces)
}

fn Piece.length(self) -> Int {
  match self {
    :straight(length) => length
    :curl(size, _, quarters) => size.cm_per_quarter * quarters
  }
}

// This runs when the page is built, so a style that needs more than its cart holds stops the build.
fn design(cart: Cart, tresses: [Tress]) -> Style {
  left_to_right = tresses.sorted_by(it => it.root.around)
  var recipe = Setting(left_to_right.map(it => it.pieces.sum(piece => piece.length())), cart)
  for lock, tress in left_to_right {
    var start = 0
    for piece in tress.pieces {
      if piece is :curl(size, winding, quarters) {
        recipe.add(Roller { lock, start, size, winding, quarters }) catch _ {
          panic("a style needs more rollers than its cart has")
        }
      }

      start += piece.length()
    }
  }

  Style(left_to_right.map(it => it.root), recipe)
}

pub const customers: List<Customer> = [
  Customer {
    name: "Dot",
    title: "The Big Flip",
    request: "Just a little flip, dear. One they can see from the bus.",
    thanks: "They'll see it from the next town!",
    looks: Looks { hair: (22, 92, 56), skin: "#fbd3b8", cape: "#2a9d96" },
    style: design(
      Cart { small: 1, medium: 2, large: 3 },
      pair(70, 135, [:straight(5), left(:large, 3), :straight(2)])
        + tress(0, 0, [:straight(5), right(:medium, 3), :straight(1)]),
    ),
  },
]
