// The buttons under the mirror.
import icons { Icon }
import ../adjust
import ../links
import ../rules/visit { max_stars }
import ../salon

pub view Counter() {
  <div class="counter" tabindex="-1">
    if salon.is_finished {
      <Farewell/>
    } else if salon.is_in_studio {
      <Edits/>
      <Share/>
    } else {
      <Edits/>
      <Peek/>
      <Dryer/>
    }
  </div>
}

view Edits() {
  <Round label="Undo" disabled={not salon.can_undo} on.click={salon.undo()}>
    <Icon name={icons.undo_2}/>
  </Round>
  <Round label="Redo" disabled={not salon.can_redo} on.click={salon.redo()}>
    <Icon name={icons.redo_2}/>
  </Round>
  <Round
    label="Take all the rollers out"
    disabled={not salon.can_edit or salon.setting.rollers.is_empty()}
    on.click={adjust.remove_all()}
  >
    <Icon name={icons.eraser}/>
  </Round>
}

view Round(label: Str, children: view(), ...button) {
  <button class="quiet round" aria-label={label} data-tip={label} ...>children()</button>
}

view Peek() {
  <button
    class="quiet peek"
    aria-label="Peek"
    aria-describedby="peek-price"
    aria-pressed={salon.is_peeking}
    disabled={not salon.can_edit}
    on.click={salon.toggle_peek()}
  >
    <Icon name={icons.eye}/>
    <span>
      "Peek"
      <small id="peek-price">
        if salon.visit.stars() == max_stars { "costs a star" } else { "free now" }
      </small>
    </span>
  </button>
}

view Dryer() {
  <button class="primary big" disabled={not salon.can_dry} on.click={salon.dry()}>
    <Icon name={icons.wind}/>
    if salon.is_drying { "Drying…" } else { "Dry it" }
  </button>
}

view Share() {
  <button
    class="primary big"
    disabled={salon.setting.rollers.is_empty()}
    on.click={links.copy_link(links.link_to_dare(salon.setting.rollers))}
  >
    <Icon name={icons.link}/>
    "Copy a link"
  </button>
}

view Farewell() {
  <button class="quiet" on.click={salon.start_over()}>"Set it again"</button>
  <button class="primary big" autofocus on.click={salon.seat(copy salon.next_customer)}>
    "Next: {salon.next_customer.name}"
    <Icon name={icons.arrow_right}/>
  </button>
}
