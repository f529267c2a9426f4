// The keyboard. The help sheet is drawn from the same list, so the two can't disagree.
import widgets/shortcuts
import ./adjust
import ./drag
import ./salon

pub table Action | label: Str               | keys: Str {
  toward_root    | "Slide toward the root"  | "left"
  toward_tip     | "Slide toward the tip"   | "right"
  wind_more      | "A quarter turn more"    | "up"
  wind_less      | "A quarter turn less"    | "down"
  flip           | "Wind the other way"     | "f"
  next_size      | "Swap for the next size" | "s"
  take_out       | "Take it out"            | "backspace"
  let_go         | "Let go of the roller"   | "escape"
  dry            | "Dry it"                 | "d"
  undo           | "Undo"                   | "mod+z"
  redo           | "Redo"                   | "mod+shift+z"
}

pub live commands =
  Action.all.map(it => shortcuts.Command { id: it, label: it.label, keys: it.keys })

// With no roller selected, the arrow keys are left to scroll the page.
live available =
  @commands.filter(it => it.id is :let_go | :dry | :undo | :redo or salon.selected is not none)

var listener = shortcuts.Listener()

pub fn press(event: KeyEvent) {
  if event.key == "Delete" { return adjust.remove() }
  if @listener.press(event, @available) is some(action) { run(action) }
}

fn run(action: Action) {
  match action {
    :toward_root => adjust.nudge(false)
    :toward_tip => adjust.nudge(true)
    :wind_more => adjust.wind_by(1)
    :wind_less => adjust.wind_by(-1)
    :flip => adjust.flip()
    :next_size => adjust.cycle_size()
    :take_out => adjust.remove()
    :let_go => {
      drag.cancel()
      salon.select(none)
    }
    :dry => salon.dry()
    :undo => salon.undo()
    :redo => salon.redo()
  }
}
