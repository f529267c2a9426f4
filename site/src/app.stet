import widgets/toasts
import widgets/tooltips
import ./commands
import ./hands
import ./views/bench { Bench }
import ./views/cart { Cart }
import ./views/counter { Counter }
import ./views/marquee { Marquee }
import ./views/mirror { Mirror }
import ./views/speech { Speech }
import ./views/tools { Tools }

view Page() {
  <div
    class="salon light"
    on.keydown={commands.press(event)}
    on.pointerdown={hands.press_page(event)}
  >
    <Marquee/>
    <main>
      <div class="chair"><Mirror/><Counter/></div>
      <div class="station">
        <Speech/>
        <Cart/>
        <Bench/>
        <Tools/>
      </div>
    </main>
    <toasts.ToastList/>
    <tooltips.Tooltips/>
  </div>
}
