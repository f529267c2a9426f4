// The rollers that aren't in the hair.
import ../choice
import ../drag
import ../hands
import ../rules/roller { RollerSize }
import ../salon

pub view Cart() {
  <section class="cart" aria-label="Cart">
    for size in RollerSize.all {
      if salon.setting.cart.stock(size) > 0 { <Tray size={size}/> }
    }
  </section>
  if drag.carried_at is some((x, y)) {
    <div class="carried" style.left="{x}px" style.top="{y}px">
      <Barrel size={choice.size}/>
    </div>
  }
}

view Tray(size: RollerSize) {
  left = salon.setting.left_on_cart(size)

  <button
    class="plain tray"
    class.bare={left == 0}
    aria-label="{size.label} rollers, {left} left, {size.cm_per_quarter} cm a quarter turn"
    aria-pressed={choice.size == size}
    on.click={choice.choose(size)}
    on.pointerdown={hands.press_cart(event, size)}
    on.pointermove={drag.carry(event)}
    on.pointerup={drag.let_go(event)}
    on.pointercancel={drag.interrupt(event)}
  >
    <Barrel size={size}/>
    <span>
      <b>"{size.label} ×{left}"</b>
      <small>"{size.cm_per_quarter} cm a quarter"</small>
    </span>
  </button>
}

// A roller, seen end on.
view Barrel(size: RollerSize) {
  <span
    class="barrel"
    style.--girth={size.cm_per_quarter}
    style.background-color={size.color}
  ></span>
}
