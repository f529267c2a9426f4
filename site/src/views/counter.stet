// The buttons under the mirror.
import icons { Icon }
import ../hands
import ../salon

pub view Counter() {
  <div class="counter">
    <button
      class="primary big"
      disabled={not salon.can_dry}
      on.click={if not hands.is_busy { salon.dry() }}
    >
      <Icon name={icons.wind}/>
      if salon.is_drying { "Drying…" } else { "Dry it" }
    </button>
  </div>
}
