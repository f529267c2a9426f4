// The controls for the selected roller.
import icons { Icon }
import page
import ../adjust
import ../drag
import ../rules/roller { Roller, RollerSize, Winding, max_quarters }
import ../rules/wording { letter, turns }
import ../salon

// During a drag, the tools keep the room that they had when it began, so that no lock moves.
var held_height: F64? = none

// A task runs before the page is drawn again, so this sees the tools as they were before the press.
task hold_height {
  restart on drag.is_under_way

  @held_height = if drag.is_under_way {
    (page.rect(".tools") else panic("the tools are always on the page")).height
  } else {
    none
  }
}

pub view Tools() {
  <div class="foot" style.height={if @held_height is some(height) { "{height}px" } else { "auto" }}>
    <section class="tools" aria-label="Selected roller" tabindex="-1">
      if adjust.roller is some(roller) {
        <div class="controls">
          <Sizes roller={roller}/>
          <Windings roller={roller}/>
          <Turns roller={roller}/>
          <Position roller={roller}/>
        </div>
      } else {
        <p class="hint">{hint()}</p>
      }
      <p class="refusal" role="alert">{salon.notice}</p>
    </section>
  </div>
}

fn hint() -> Text {
  if salon.is_drying { return "Mind your fingers. The dryer is on." }
  if salon.is_finished { return "Every lock matches the picture, from root to tip." }
  if salon.visit.is_all_dry() {
    return "The red marks show where each lock first strays. Change its rollers, and dry it again."
  }

  how = "Pick a size from the cart, then press a lock where a curl should begin."
  if salon.is_in_studio {
    how
  } else {
    "The dark picture is the hairdo to make, and its notches are centimeters. {how}"
  }
}

view Sizes(roller: Roller) {
  <fieldset>
    <legend>"Size"</legend>
    for size in RollerSize.all {
      if salon.setting.cart.stock(size) > 0 {
        <button
          aria-label={size.label}
          data-tip={size.label}
          aria-pressed={roller.size == size}
          on.click={adjust.resize(size)}
        >
          <span
            class="swatch"
            style.--girth={size.cm_per_quarter}
            style.background-color={size.color}
          ></span>
        </button>
      }
    }
  </fieldset>
}

view Windings(roller: Roller) {
  <fieldset>
    <legend>"Winding"</legend>
    for winding in Winding.all {
      <button
        aria-label={winding.label}
        data-tip={winding.label}
        aria-pressed={roller.winding == winding}
        on.click={adjust.turn(winding)}
      >
        <WindingIcon winding={winding}/>
      </button>
    }
  </fieldset>
}

pub view WindingIcon(winding: Winding) {
  <Icon name={if winding == :clockwise { icons.rotate_cw } else { icons.rotate_ccw }}/>
}

// Each button shows the part of a circle that the hair would go round.
view Turns(roller: Roller) {
  <fieldset>
    <legend>"Quarter turns"</legend>
    for quarters in 1..=max_quarters {
      <button
        aria-label={turns(quarters)}
        aria-pressed={roller.quarters == quarters}
        on.click={adjust.wind(quarters)}
      >
        <span
          class="dial"
          class.mirrored={roller.winding == :counterclockwise}
          style.--quarters={quarters}
        >
          "{quarters}"
        </span>
      </button>
    }
  </fieldset>
}

view Position(roller: Roller) {
  <fieldset>
    <legend>"Lock {letter(roller.lock)}, {roller.start} to {roller.end()} cm"</legend>
    <button
      aria-label="Slide toward the root"
      data-tip="Slide toward the root"
      on.click={adjust.nudge(false)}
    >
      <Icon name={icons.chevron_left}/>
    </button>
    <button
      aria-label="Slide toward the tip"
      data-tip="Slide toward the tip"
      on.click={adjust.nudge(true)}
    >
      <Icon name={icons.chevron_right}/>
    </button>
    <button aria-label="Take it out" data-tip="Take it out" on.click={adjust.remove()}>
      <Icon name={icons.trash_2}/>
    </button>
  </fieldset>
}
