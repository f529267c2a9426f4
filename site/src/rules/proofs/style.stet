// Every pictured style can be made with the rollers on the cart.
part of style

// Makes the style as a player would, one roller at a time. The tests get their answers from it too.
pub fn Style.make(self) -> Setting {
  claim never panics
  claim terminates
  claim succeeds
  claim if succeeds {
    @suits(result) and every lock in 0..@roots.size { result.shape(lock) == @shape(lock) }
  }

  var setting = @blank()
  for index, roller in @recipe.rollers {
    invariant @suits(setting) and setting.rollers == @recipe.rollers[..index]

    put_in_by_hand(edit setting, roller)
  }

  setting
}

// The roller comes off the cart, is aimed at its place, and gets its turns and then its winding.
pub fn put_in_by_hand(edit setting: Setting, roller: Roller) {
  proved require setting.is_long_enough(roller) and setting.left_on_cart(roller.size) > 0
  proved require setting.rollers.all(it => it.is_clear_of(roller))
  claim succeeds
  claim setting.has_same_kit(old setting) and setting.rollers == old setting.rollers + [roller]

  index = setting.rollers.size
  put_near(edit setting, none, Roller.fresh(roller.lock, roller.size), roller.start)
  setting.change(index, Roller { ..setting.rollers[index], quarters: roller.quarters })
  setting.change(index, Roller { ..setting.rollers[index], winding: roller.winding })
}
