// The hairdos that customers bring pictures of.
import ./curve { Pose, Root, curvatures, trace }
import ./placing { put_near }
import ./proofs/quarters
import ./roller { Bend, Roller }
import ./setting { Setting, keeps_the_rules }

part proofs/style

// A picture is only ever the shape of a real setting, so there's no way to draw one that the cart
// can't make.
pub type Style { pub readonly roots: List<Root>, recipe: Setting }
  claim @roots.size == @recipe.lengths.size

pub fn Style.new(roots: [Root], recipe: Setting) -> Style {
  require roots.size == recipe.lengths.size

  // The picture is the shape of that very setting.
  claim result.roots == roots and result.suits(recipe)
  claim every lock in 0..roots.size { result.shape(lock) == recipe.shape(lock) }

  Style { roots, recipe }
}

// The straight locks and the full cart that the player starts with.
pub fn Style.blank(self) -> Setting {
  claim result.rollers.is_empty() and result.lengths.size == @roots.size

  Setting(@recipe.lengths, @recipe.cart)
}

// The style's own locks and cart, with those of the rollers that will go in.
pub fn Style.set_with(self, rollers: [Roller]) -> Setting {
  claim @suits(result)

  // If they keep the rules, they all go in.
  spec do_fit = keeps_the_rules(@recipe.lengths, @recipe.cart, rollers)
  claim if do_fit { result.rollers == rollers }

  var setting = @blank()
  for index, roller in rollers {
    invariant @suits(setting) and if do_fit { setting.rollers == rollers[..index] }

    setting.add(roller) catch _ { continue }
  }

  setting
}

pub fn Style.suits(self, setting: Setting) -> Bool { setting.has_same_kit(@recipe) }

// One lock of the picture.
pub fn Style.shape(self, lock: Size) -> List<Bend> {
  require lock < @roots.size
  claim quarters.has_whole_quarters(result)

  proof quarters.rollers_turn_whole_quarters(@recipe, lock)
  @recipe.shape(lock)
}

// What one centimeter does in the picture. Off the lock, it's straight.
pub fn Style.bend_at(self, lock: Int, place: Int) -> Bend { @recipe.bend_at(lock, place) }

// The rollers that the picture was made with.
pub spec fn Style.solution(self) -> Setting { @recipe }

// All the roller's hair is curled as it's pictured.
pub spec fn Style.agrees_with(self, roller: Roller) -> Bool {
  every place in roller.start..roller.end() { @bend_at(roller.lock, place) == roller.bend() }
}

// Where each lock of the picture goes.
pub fn Style.traces(self) -> List<List<Pose>> {
  List.filled_by(@roots.size, lock => trace(@roots[lock], curvatures(@shape(lock))))
}
