// The locks, combed out straight along their rulers.
import icons { Icon }
import ../adjust
import ../drag
import ../hands
import ../rules/copying { opposite_lock }
import ../rules/roller { Roller }
import ../rules/visit { Verdict }
import ../rules/wording { describe, diagnose, letter, prescribe }
import ../salon
import ./tools { WindingIcon }

live longest = salon.setting.lengths.max() else 1

// On a small screen, the tools may open over the very lock that they're for.
task reveal_selected_lock {
  run while not drag.is_under_way
  restart on salon.selected, adjust.roller?.lock

  roller = adjust.roller else return
  await next_draw()
  Window.scroll_into_view("lock-{roller.lock}")
}

pub view Bench() {
  (hue, saturation, lightness) = salon.customer.looks.hair

  <section class="bench" aria-label="Locks" style.--hair="hsl({hue} {saturation}% {lightness}%)">
    for lock, length in salon.setting.lengths key lock {
      <Lock lock={lock} length={length} verdict={salon.verdicts[lock]}/>
    }
  </section>
}

// The letter's color and the pin follow a roller as it's dragged, since they take up no room.
view Lock(lock: Size, length: Int, verdict: Verdict) {
  <div
    class="lock"
    class.right={verdict == :right}
    class.strays={verdict is :strays(_)}
    role="group"
    aria-label="Lock {letter(lock)}, {length} cm"
  >
    <Letter lock={lock}/>
    <div
      class="hair"
      id="lock-{lock}"
      style.width="{F64(length) * 100.0 / F64(@longest)}%"
      style.--length={length}
      on.pointermove={drag.slide(event, lock)}
      on.pointerup={drag.let_go(event)}
      on.pointercancel={drag.interrupt(event)}
    >
      <Ruler length={length}/>
      if verdict is :strays(plan) {
        <span class="pin" style.--at={plan.correction.place}></span>
      }
      for index, roller in salon.setting.rollers key index {
        if roller.lock == lock { <WoundRoller index={index} roller={roller}/> }
      }
    </div>
    <div class="beside">
      <button
        class="icon small ghost"
        aria-label="Add a roller to lock {letter(lock)}"
        disabled={not salon.can_edit}
        on.click={adjust.add_to(lock)}
      >
        <Icon name={icons.plus}/>
      </button>
      if opposite_lock(salon.setting, lock) is some(other) { <CopyAcross from={lock} to={other}/> }
    </div>
    <Note lock={lock}/>
  </div>
}

// The studio has no picture to look closely at.
view Letter(lock: Size) {
  if salon.is_in_studio {
    <span class="letter" aria-hidden="true">{letter(lock)}</span>
  } else {
    <button
      class="plain letter"
      aria-label="Close look at lock {letter(lock)}"
      data-tip="A close look"
      aria-pressed={salon.close_look == some(lock)}
      on.click={salon.toggle_close_look(lock)}
    >
      {letter(lock)}
    </button>
  }
}

view CopyAcross(from: Size, to: Size) {
  <button
    class="icon small ghost copy"
    aria-label="Copy lock {letter(from)} across to lock {letter(to)}"
    data-tip="Copy across"
    disabled={not salon.can_edit or not salon.setting.rollers.any(it => it.lock == from)}
    on.click={adjust.copy_across(from, to)}
  >
    <Icon name={icons.copy_icon}/>
  </button>
}

// A note waits for a drag to end, since a line more or less would move the locks below it.
view Note(lock: Size) {
  verdict = salon.settled_verdicts[lock]

  <div
    class="note"
    class.long={verdict is :strays(plan) and not plan.is_change_alone()}
    aria-live="polite"
  >
    match verdict {
      :wet => if salon.visit.dried is not none { <p>"Changed. Dry it again to see."</p> }
      :right => <p><b class="praise">"Just like the picture."</b></p>
      :strays(plan) => {
        <p><b>{diagnose(plan.correction)}</b> " {prescribe(plan)}"</p>
        <button
          class="small"
          aria-label="Fix it on lock {letter(lock)}"
          disabled={not salon.can_edit}
          on.click={adjust.correct(lock)}
        >
          "Fix it"
        </button>
      }
    }
  </div>
}

// The tip has a number too, unless that would crowd the one before it.
view Ruler(length: Int) {
  <div class="ruler" aria-hidden="true">
    for cm in 0..=length {
      if cm == length or (cm % 5 == 0 and cm < length - 1) { <span style.--at={cm}>"{cm}"</span> }
    }
  </div>
}

view WoundRoller(index: Size, roller: Roller) {
  <button
    class="plain roller"
    aria-label={describe(roller)}
    aria-pressed={salon.selected == some(index)}
    disabled={not salon.can_edit}
    style.--at={roller.start}
    style.--span={roller.span()}
    style.--girth={roller.size.cm_per_quarter}
    style.--quarters={roller.quarters}
    style.background-color={roller.size.color}
    on.focus={hands.select(index)}
    on.click={hands.select(index)}
  >
    <WindingIcon winding={roller.winding}/>
  </button>
}
