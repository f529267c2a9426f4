// The buttons under the mirror.
import icons { Icon }
import ../hands
import ../salon

pub view Counter() {
  <div class="counter" tabindex="-1">
    if salon.is_finished { <Farewell/> } else { <Dryer/> }
  </div>
}

view Dryer() {
  <button
    class="primary big"
    disabled={not salon.can_dry}
    on.click={if not hands.is_busy { salon.dry() }}
  >
    <Icon name={icons.wind}/>
    if salon.is_drying { "Drying…" } else { "Dry it" }
  </button>
}

view Farewell() {
  <button class="quiet" on.click={salon.start_over()}>"Set it again"</button>
  if salon.next_customer is some(next) {
    <button class="primary big" on.click={salon.seat(next)}>
      "Next: {next.name}"
      <Icon name={icons.arrow_right}/>
    </button>
  }
}
