// Writing a style down as its locks, each in pieces from root to tip. The nine customers' styles
// are written in this way, and the walk-ins' are invented in it.
import ./curve { Root }
import ./roller { Bend, Quarters, Roller, RollerSize, Winding }
import ./setting { Cart, Setting }
import ./style { Style }

pub type Piece = straight(Int) | curl(RollerSize, Winding, Quarters)
pub data Tress { root: Root, pieces: List<Piece> }

pub fn Tress.mirrored(self) -> Tress {
  Tress {
    root: Root { around: -@root.around, heading: -@root.heading },
    pieces: @pieces.map(piece => match piece {
      :straight(_) => piece
      :curl(size, winding, quarters) => :curl(size, winding.opposite(), quarters)
    }),
  }
}

pub fn Tress.shape(self) -> List<Bend> {
  @pieces.flat_map(piece => List.filled(piece.length(), piece.bend()))
}

pub fn Piece.bend(self) -> Bend {
  if self is :curl(size, winding, _) { :curl(size, winding) } else { :straight }
}

fn Piece.length(self) -> Int {
  match self {
    :straight(length) => length
    :curl(size, _, quarters) => size.cm_per_quarter * quarters
  }
}

pub fn design(cart: Cart, tresses: [Tress]) -> Style {
  left_to_right = tresses.sorted_by(it => it.root.around)
  var recipe = Setting(left_to_right.map(it => it.pieces.sum(piece => piece.length())), cart)
  for lock, tress in left_to_right {
    var start = 0
    for piece in tress.pieces {
      if piece is :curl(size, winding, quarters) {
        recipe.add(Roller { lock, start, size, winding, quarters }) catch _ {
          panic("a style needs more rollers than its cart has")
        }
      }

      start += piece.length()
    }
  }

  Style(left_to_right.map(it => it.root), recipe)
}
