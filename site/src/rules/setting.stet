// A head of hair with its rollers in. Other files can change one only by the functions here.
import ./roller { Bend, Length, Roller, RollerSize, are_apart }

// How many rollers of each size there are, whether they're in the hair or not.
pub data Cart { small: u8 = 0, medium: u8 = 0, large: u8 = 0, jumbo: u8 = 0 }

pub fn Cart.stock(self, size: RollerSize) -> Int {
  match size {
    :small => @small
    :medium => @medium
    :large => @large
    :jumbo => @jumbo
  }
}

pub type Refusal = past_the_tip | in_the_way | none_left(RollerSize)

pub type Setting {
  pub readonly lengths: List<Length>,
  pub readonly cart: Cart,
  pub readonly rollers: List<Roller>,
}
  // Every roller is wholly on its lock.
  claim every roller in @rollers {
    roller.lock < @lengths.size and roller.end() <= @lengths[roller.lock]
  }
  // No stretch of hair is on two rollers.
  claim every i in 0..@rollers.size {
    every j in 0..@rollers.size { i == j or @rollers[i].is_clear_of(@rollers[j]) }
  }
  // Every roller came from the cart.
  claim every size: RollerSize { @rollers.count(it => it.size == size) <= @cart.stock(size) }

// The same three rules, for rollers that aren't in the hair yet.
pub spec fn keeps_the_rules(lengths: [Length], cart: Cart, rollers: [Roller]) -> Bool {
  (every roller in rollers {
    roller.lock < lengths.size and roller.end() <= lengths[roller.lock]
  })
    and (every i in 0..rollers.size {
      every j in 0..rollers.size { i == j or rollers[i].is_clear_of(rollers[j]) }
    })
    and every size: RollerSize { rollers.count(it => it.size == size) <= cart.stock(size) }
}

pub fn Setting.new(lengths: [Length], cart: Cart) -> Setting {
  claim result.lengths == lengths and result.cart == cart and result.rollers.is_empty()

  Setting { lengths, cart, rollers: [] }
}

// Whether the two have the same locks, at the same lengths, and the same cart.
pub fn Setting.has_same_kit(self, other: Setting) -> Bool {
  @lengths == other.lengths and @cart == other.cart
}

pub fn Setting.left_on_cart(self, size: RollerSize) -> Int {
  claim result >= 0

  @cart.stock(size) - @rollers.count(it => it.size == size)
}

pub fn Setting.is_long_enough(self, roller: Roller) -> Bool {
  roller.lock < @lengths.size and roller.end() <= @lengths[roller.lock]
}

pub fn Setting.add(edit self, roller: Roller) {
  spec has_room =
    (old self).is_long_enough(roller) and (old @rollers).all(it => it.is_clear_of(roller))
  claim succeeds == (has_room and (old self).left_on_cart(roller.size) > 0)
  claim if fails { identical(self, old self) } else { @rollers == old @rollers + [roller] }
  claim @has_same_kit(old self)

  // The reason that it gives is true.
  claim if fails Refusal.none_left(size) { size == roller.size and @left_on_cart(size) == 0 }
  claim if fails Refusal.past_the_tip { not @is_long_enough(roller) }
  claim if fails Refusal.in_the_way { @rollers.any(it => not it.is_clear_of(roller)) }

  if @left_on_cart(roller.size) == 0 { fail Refusal.none_left(roller.size) }
  if not @is_long_enough(roller) { fail Refusal.past_the_tip }
  if not @rollers.all(it => it.is_clear_of(roller)) { fail Refusal.in_the_way }
  @rollers.push(roller)
}

// Puts `roller` in place of the one at `index`, which is how one is slid, wound or swapped.
pub fn Setting.change(edit self, index: Size, roller: Roller) {
  require index < @rollers.size
  spec wanted = (old @rollers).with_item_at(index, roller)

  // It accepts every change that keeps the rules, and no other.
  claim succeeds == keeps_the_rules(@lengths, @cart, wanted)
  claim if fails { identical(self, old self) } else { @rollers == wanted }
  claim @has_same_kit(old self)

  // The reason that it gives is true.
  claim if fails Refusal.none_left(size) {
    size == roller.size and wanted.count(it => it.size == size) > @cart.stock(size)
  }

  claim if fails Refusal.past_the_tip { not @is_long_enough(roller) }
  claim if fails Refusal.in_the_way {
    any i in 0..@rollers.size { i != index and not @rollers[i].is_clear_of(roller) }
  }

  if roller.size != @rollers[index].size and @left_on_cart(roller.size) == 0 {
    fail Refusal.none_left(roller.size)
  }

  if not @is_long_enough(roller) { fail Refusal.past_the_tip }
  for i, other in @rollers {
    if i != index and not other.is_clear_of(roller) { fail Refusal.in_the_way }
  }

  @rollers[index] = roller
}

pub fn Setting.remove(edit self, index: Size) {
  require index < @rollers.size
  claim @rollers == (old @rollers)[..index] + (old @rollers)[index + 1..]
  claim @has_same_kit(old self)

  _ = @rollers.remove(index)
}

// The same hair, with those of `rollers` that are in it back on the cart.
pub fn Setting.without(self, rollers: [Roller]) -> Setting {
  claim result.rollers == @rollers.filter(it => not rollers.has(it))
  claim result.has_same_kit(self)
  claim every size: RollerSize { result.left_on_cart(size) == @left_without(rollers, size) }

  Setting { ..self, rollers: @rollers.filter(it => not rollers.has(it)) }
}

// How many of a size the cart would have, with those rollers back on it.
pub spec fn Setting.left_without(self, coming_out: [Roller], size: RollerSize) -> Int {
  @cart.stock(size) - @rollers.count(it => it.size == size and not coming_out.has(it))
}

// Once the first rollers are out, there's room for the second, and the cart has them.
pub spec fn Setting.can_exchange(self, coming_out: [Roller], going_in: [Roller]) -> Bool {
  are_apart(going_in)
    and (every roller in going_in {
      @is_long_enough(roller)
        and every other in @rollers { coming_out.has(other) or other.is_clear_of(roller) }
    })
    and every size: RollerSize {
      going_in.count(it => it.size == size) <= @left_without(coming_out, size)
    }
}

pub fn Setting.exchanged(self, coming_out: [Roller], going_in: [Roller]) -> Setting {
  spec kept = @without(coming_out)
  spec is_possible = @can_exchange(coming_out, going_in)
  claim never panics
  claim terminates
  claim if is_possible { succeeds }
  claim if succeeds {
    result.has_same_kit(self) and result.rollers == kept.rollers + going_in
  }

  var setting = @without(coming_out)
  for index, roller in going_in {
    invariant setting.has_same_kit(self) and setting.rollers == kept.rollers + going_in[..index]

    prove going_in[..index].count(it => it.size == roller.size)
      < going_in.count(it => it.size == roller.size)
    prove if is_possible { setting.left_on_cart(roller.size) > 0 }
    prove if is_possible { setting.rollers.all(it => it.is_clear_of(roller)) }
    setting.add(roller)
  }

  setting
}

// The index of the roller that a centimeter of hair is wound on.
pub fn Setting.roller_at(self, lock: Int, place: Int) -> Size? {
  // It's the only one.
  claim every i in 0..@rollers.size { @rollers[i].holds(lock, place) == (result == some(i)) }

  @rollers.find_where(it => it.holds(lock, place))
}

pub fn Setting.bend_at(self, lock: Int, place: Int) -> Bend {
  claim every roller in @rollers {
    if roller.holds(lock, place) { result == roller.bend() }
  }

  claim (result == :straight) == not @rollers.any(it => it.holds(lock, place))

  index = @roller_at(lock, place) else return :straight
  @rollers[index].bend()
}

// The shape that a lock dries into, with a bend for each centimeter from root to tip.
pub fn Setting.shape(self, lock: Size) -> List<Bend> {
  require lock < @lengths.size

  // Curling neither adds hair nor loses any.
  claim result.size == @lengths[lock]
  claim every place in 0..result.size { result[place] == @bend_at(lock, place) }

  List.filled_by(@lengths[lock], place => @bend_at(lock, place))
}
