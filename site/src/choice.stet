// The size that has been picked from the cart.
import ./rules/roller { Roller, RollerSize }
import ./salon

var picked = RollerSize.large

// The size that the next roller will be. Not every customer's cart has every size.
pub live size = if is_stocked(@picked) {
  @picked
} else {
  RollerSize.all.last_where(it => is_stocked(it)) else @picked
}

fn is_stocked(size: RollerSize) -> Bool { salon.setting.cart.stock(size) > 0 }

pub fn choose(size: RollerSize) { @picked = size }

pub fn fresh_roller(lock: Size) -> Roller { Roller.fresh(lock, @size) }
