// Anyone who can sit in the chair: one of the nine, the studio's model, a dare or a walk-in.
import ./style { Style }
import ./walk_in { WalkIn }

// What a customer looks like. Hair is a hue, a saturation and a lightness.
pub data Looks { hair: (Int, Int, Int), skin: Text, cape: Text }

// Where a customer came from. The nine are always in the book, and a dare has her link's code.
pub type Origin = book | studio | dare(Text) | walk_in(WalkIn)

pub data Customer {
  name: Text,
  title: Text,
  request: Text,
  thanks: Text,
  looks: Looks,
  style: Style,
  origin: Origin = :book,
}
