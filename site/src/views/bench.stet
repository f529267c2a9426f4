// The locks, combed out straight along their rulers.
import icons { Icon }
import ../hands
import ../rules/roller { Roller }
import ../rules/wording { describe, letter }
import ../salon
import ./tools { WindingIcon }

live longest = salon.setting.lengths.max() else 1

pub view Bench() {
  (hue, saturation, lightness) = salon.customer.looks.hair

  <section class="bench" aria-label="Locks" style.--hair="hsl({hue} {saturation}% {lightness}%)">
    for lock, length in salon.setting.lengths key lock { <Lock lock={lock} length={length}/> }
  </section>
}

view Lock(lock: Size, length: Int) {
  <div class="lock" role="group" aria-label="Lock {letter(lock)}, {length} cm">
    <span class="letter" aria-hidden="true">{letter(lock)}</span>
    <div
      class="hair"
      id="lock-{lock}"
      style.width="{F64(length) * 100.0 / F64(@longest)}%"
      style.--length={length}
      on.pointerdown={hands.press_lock(event, lock)}
      on.pointermove={hands.slide(event, lock)}
      on.pointerup={hands.let_go(event)}
      on.pointercancel={hands.interrupt(event)}
    >
      <Ruler length={length}/>
      for index, roller in salon.setting.rollers key index {
        if roller.lock == lock { <WoundRoller index={index} roller={roller}/> }
      }
    </div>
    <button
      class="icon small ghost"
      aria-label="Add a roller to lock {letter(lock)}"
      disabled={not salon.can_edit}
      on.click={hands.add_to(lock)}
    >
      <Icon name={icons.plus}/>
    </button>
  </div>
}

// The tip has a number too, unless that would crowd the one before it.
view Ruler(length: Int) {
  <div class="ruler" aria-hidden="true">
    for cm in 0..=length {
      if cm == length or (cm % 5 == 0 and cm < length - 1) { <span style.--at={cm}>"{cm}"</span> }
    }
  </div>
}

view WoundRoller(index: Size, roller: Roller) {
  <button
    class="plain roller"
    aria-label={describe(roller)}
    aria-pressed={salon.selected == some(index)}
    disabled={not salon.can_edit}
    style.--at={roller.start}
    style.--span={roller.span()}
    style.--girth={roller.size.cm_per_quarter}
    style.--quarters={roller.quarters}
    style.background-color={roller.size.color}
    on.focus={salon.select(index)}
    on.click={salon.select(index)}
  >
    <WindingIcon winding={roller.winding}/>
  </button>
}
