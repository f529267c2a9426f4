// The hairdos that customers bring pictures of.
import ./curve { Pose, Root, curvatures, trace }
import ./placing { put_near }
import ./proofs/quarters
import ./roller { Bend, Roller }
import ./setting { Setting, keeps_the_rules }

// A picture is only ever the shape of a real setting, so there's no way to draw one that the cart
// can't make.
pub type Style { pub readonly roots: List<Root>, recipe: Setting }
  claim @roots.size == @recipe.lengths.size

pub fn Style.new(roots: [Root], recipe: Setting) -> Style {
  require roots.size == recipe.lengths.size

  // The picture is the shape of that very setting.
  claim result.roots == roots and result.suits(recipe)
  claim every lock in 0..roots.size { result.shape(lock) == recipe.shape(lock) }

  Style { roots, recipe }
}

// The straight locks and the full cart that the player starts with.
pub fn Style.blank(self) -> Setting {
  claim result.rollers.is_empty() and result.lengths.size == @roots.size

  Setting(@recipe.lengths, @recipe.cart)
}

// The style's own locks and cart, with those of the rollers that will go in.
pub fn Style.set_with(self, rollers: [Roller]) -> Setting {
  claim @suits(result)

  // If they keep the rules, they all go in.
  spec do_fit = keeps_the_rules(@recipe.lengths, @recipe.cart, rollers)
  claim if do_fit { result.rollers == rollers }

  var setting = @blank()
  for index, roller in rollers {
    invariant @suits(setting) and if do_fit { setting.rollers == rollers[..index] }

    setting.add(roller) catch _ { continue }
  }

  setting
}

pub fn Style.suits(self, setting: Setting) -> Bool { setting.has_same_kit(@recipe) }

// One lock of the picture.
pub fn Style.shape(self, lock: Size) -> List<Bend> {
  require lock < @roots.size
  claim quarters.has_whole_quarters(result)

  proof quarters.rollers_turn_whole_quarters(@recipe, lock)
  @recipe.shape(lock)
}

// What one centimeter does in the picture. Off the lock, it's straight.
pub fn Style.bend_at(self, lock: Int, place: Int) -> Bend { @recipe.bend_at(lock, place) }

// The rollers that the picture was made with.
pub spec fn Style.solution(self) -> Setting { @recipe }

// All the roller's hair is curled as it's pictured.
pub spec fn Style.agrees_with(self, roller: Roller) -> Bool {
  every place in roller.start..roller.end() { @bend_at(roller.lock, place) == roller.bend() }
}

// Where each lock of the picture goes.
pub fn Style.traces(self) -> List<List<Pose>> {
  List.filled_by(@roots.size, lock => trace(@roots[lock], curvatures(@shape(lock))))
}

// Makes the style as a player would, one roller at a time. The page never calls this. It's here for
// its claim, which is that every pictured style can be made with the rollers on the cart.
pub fn Style.make(self) -> Setting {
  claim never panics
  claim terminates
  claim succeeds
  claim if succeeds {
    @suits(result) and every lock in 0..@roots.size { result.shape(lock) == @shape(lock) }
  }

  var setting = @blank()
  for index, roller in @recipe.rollers {
    invariant @suits(setting) and setting.rollers == @recipe.rollers[..index]

    put_in_by_hand(edit setting, roller)
  }

  setting
}

// The roller comes off the cart, is aimed at its place, and gets its turns and then its winding.
pub fn put_in_by_hand(edit setting: Setting, roller: Roller) {
  proved require setting.is_long_enough(roller) and setting.left_on_cart(roller.size) > 0
  proved require setting.rollers.all(it => it.is_clear_of(roller))
  claim succeeds
  claim setting.has_same_kit(old setting) and setting.rollers == old setting.rollers + [roller]

  index = setting.rollers.size
  put_near(edit setting, none, Roller.fresh(roller.lock, roller.size), roller.start)
  setting.change(index, Roller { ..setting.rollers[index], quarters: roller.quarters })
  setting.change(index, Roller { ..setting.rollers[index], winding: roller.winding })
}
