// Inventing a walk-in's style, by drawing locks at random until they all have room. Her level and
// number are the only seed. Links and saves depend on every draw here, so none of them may change.
import random { Rng }
import ./clearance { Spot, hangs_free, keep_apart, look_alike, middle_line }
import ./curve { Root }
import ./roller { RollerSize, Winding }
import ./setting { Cart }
import ./style { Style }
import ./tress { Piece, Tress, design }
import ./walk_in { Level, WalkIn }

const shortest_lock = 10
const longest_lock = 24
const tries_per_lock = 30
const tries_per_scroll = 8

// All of a style's locks are variations on one cut, which is what makes them a hairdo. `fan` is the
// outermost locks' heading. `turns` has each curl's quarter turns, away from the parting or else
// toward it, though a curl may have one fewer.
pub table Cut | fan: Int | turns: [Int] {
  fountain    | 60       | [1, 2, -2]
  wings       | 120      | [-2, 2, -2]
  cascade     | 50       | [2, -2, -2]
  chandelier  | 110      | [-1, 3, -2]
  sunburst    | 70       | [1, -2, 2]
  tulip       | 85       | [-1, 1, 2]
  flip        | 135      | [-1, -2, 2]
}

// Neighbors get cuts that are unlike. The count is odd, so each comes round both mirrored and not.
pub fn cut_of(walk_in: WalkIn) -> Cut {
  Cut.all[(walk_in.number + 2 * Int(walk_in.level)) % Cut.all.size]
}

// What a style's locks share. `spread` is how far round the head the outermost roots are, `lean` is
// added to every heading, and `parting` is how many locks are to the left of the parting.
data Outline { level: Level, cut: Cut, is_mirrored: Bool, spread: Int, lean: Int, parting: Int }

// An even number is drawn to be unlike the odd ones on either side, which depend on no other.
pub fn invent(walk_in: WalkIn) -> Style {
  number = walk_in.number
  beside: List<Int> = if number % 2 == 0 { [number - 1, number + 1] } else { [] }
  neighbors = beside.map(it => draw_style(WalkIn { ..walk_in, number: it }, []).0)
  (head, cart) = draw_style(walk_in, neighbors)
  design(cart, head.tresses)
}

fn draw_style(walk_in: WalkIn, neighbors: [Head]) -> (Head, Cart) {
  var rng = random.stream(walk_in.number, Int(walk_in.level))
  loop {
    outline = draw_outline(edit rng, walk_in)
    head = draw_locks(edit rng, outline) else continue
    if walk_in.level == :outrageous and not is_outrageous(head.tresses) { continue }
    if neighbors.any(it => look_alike(it.lines, head.lines)) { continue }
    return (head, draw_cart(edit rng, head.tresses, walk_in.level.spares))
  }
}

fn draw_outline(edit rng: Rng, walk_in: WalkIn) -> Outline {
  (level, is_mirrored) = (walk_in.level, walk_in.number % 2 == 1)
  is_swept_right = rng.below(2) == 0
  lean = if is_mirrored { 0 } else { 5 * draw_between(edit rng, 2, 4) }
  short_side = if is_mirrored { level.locks / 2 } else { rng.below(level.locks / 2 + 1) }
  Outline {
    level,
    cut: cut_of(walk_in),
    is_mirrored,
    spread: 5 * draw_between(edit rng, 4 + 2 * level.locks, 17),
    lean: if is_swept_right { lean } else { -lean },
    parting: if is_swept_right { short_side } else { level.locks - short_side },
  }
}

// This goes from the middle outward, since the outer locks have the most room to get out of the
// way. It gives none if those that came first have hemmed one in.
fn draw_locks(edit rng: Rng, outline: Outline) -> Head? {
  var head = Head {}
  for right in outline.level.locks / 2..outline.level.locks {
    left = outline.level.locks - 1 - right
    has_image = outline.is_mirrored and left != right
    tress = try add_lock(edit rng, edit head, outline, right, has_image)
    if outline.is_mirrored or left == right { continue }
    other = try add_lock(edit rng, edit head, outline, left, false)
    if other.pieces == tress.mirrored().pieces { return none }
  }

  head
}

fn add_lock(
  edit rng: Rng,
  edit head: Head,
  outline: Outline,
  lock: Int,
  has_image: Bool,
) -> Tress? {
  curls = draw_between(edit rng, outline.level.fewest_curls, outline.level.most_curls)
  var turns: List<Int> = outline.cut.turns[..curls]
  for tries in 0..tries_per_lock {
    // A scroll that won't fit becomes a wave, which can nestle against its neighbors.
    if tries == tries_per_scroll and curls > 1 and turns[0] * turns[1] > 0 { turns[1] = -turns[1] }
    tress = Tress { root: outline.root(lock), pieces: draw_pieces(edit rng, outline, lock, turns) }
    if not (shortest_lock <= tress.shape().size <= longest_lock) { continue }
    fuller = head.with_lock(tress) else continue
    head = if has_image { fuller.with_lock(tress.mirrored()) else continue } else { fuller }
    return tress
  }

  none
}

// The locks so far, with their middle lines.
type Head { tresses: List<Tress> = [], lines: List<List<Spot>> = [] }
  claim @lines.size == @tresses.size
  claim every i, tress in @tresses { @lines[i] == line_of(tress) }
  // No lock touches another, whatever is drawn.
  claim every later in 0..@lines.size {
    every earlier in 0..later { keep_apart(@lines[later], @lines[earlier]) }
  }

fn line_of(tress: Tress) -> List<Spot> { middle_line(tress.root, tress.shape()) }

fn Head.with_lock(self, tress: Tress) -> Head? {
  line = line_of(tress)
  if not hangs_free(line) or not @lines.all(other => keep_apart(line, other)) { return none }
  Head { tresses: @tresses + [tress], lines: @lines + [line] }
}

// The roots and their headings fan out evenly, in fives of degrees.
fn Outline.root(self, lock: Int) -> Root {
  gaps = @level.locks - 1
  from_middle = 2 * lock - gaps
  Root {
    around: @spread * from_middle / gaps / 5 * 5,
    heading: @cut.fan * from_middle / gaps / 5 * 5 + @lean,
  }
}

fn draw_pieces(edit rng: Rng, outline: Outline, lock: Int, curls: [Int]) -> List<Piece> {
  away = if lock < outline.parting { Winding.counterclockwise } else { Winding.clockwise }
  var pieces: List<Piece> = [:straight(draw_between(edit rng, 2, 6))]
  for index, turns in curls {
    winding = if turns > 0 { away } else { away.opposite() }
    quarters = if curls.size == 1 {
      draw_between(edit rng, 2, 3)
    } else {
      max(turns.abs() - rng.below(2), 1)
    }

    curl = Piece.curl(draw_size(edit rng), winding, quarters)
    if index > 0 {
      // Two that bend alike would be one curl, with no straight hair between them.
      needs_gap = outline.level == :easy or pieces.last()?.bend() == some(curl.bend())
      gap = draw_between(edit rng, Int(needs_gap), 3)
      if gap > 0 { pieces.push(:straight(gap)) }
    }

    pieces.push(curl)
  }

  pieces.push(:straight(draw_between(edit rng, 0, 3)))
  pieces
}

// Stet promises that `below` gives the same numbers in every release, and doesn't for `between`.
fn draw_between(edit rng: Rng, low: Int, high: Int) -> Int { low + rng.below(high - low + 1) }

fn draw_size(edit rng: Rng) -> RollerSize { RollerSize.all[rng.below(RollerSize.all.size)] }

// Each curl takes one roller.
fn sizes_in(tresses: [Tress]) -> List<RollerSize> {
  tresses
    .flat_map(it => it.pieces)
    .filter_map(piece => if piece is :curl(size, _, _) { some(size) } else { none })
}

fn is_outrageous(tresses: [Tress]) -> Bool {
  RollerSize.all.all(size => sizes_in(tresses).has(size)) and tresses.any(has_joined_curls)
}

fn has_joined_curls(tress: Tress) -> Bool {
  for index in 1..tress.pieces.size {
    if tress.pieces[index - 1..=index].all(it => it.bend() != :straight) { return true }
  }

  false
}

fn draw_cart(edit rng: Rng, tresses: [Tress], spares: Int) -> Cart {
  var sizes = sizes_in(tresses), cart = Cart {}
  for _ in 0..spares { sizes.push(draw_size(edit rng)) }
  for size in sizes {
    match size {
      :small => cart.small += 1
      :medium => cart.medium += 1
      :large => cart.large += 1
      :jumbo => cart.jumbo += 1
    }
  }

  cart
}
