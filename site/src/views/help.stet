// How to play.
import icons { Icon }
import widgets/dialog
import widgets/shortcuts
import ../commands
import ../double_press

pub view Help(on.close) {
  <dialog.Dialog
    class="help"
    aria-label="How to play"
    on.close={on.close()}
    on.pointerdown={double_press.note(event)}
  >
    <header>
      <h2>"How to play"</h2>
      <button class="icon ghost" aria-label="Close" on.click={on.close()}>
        <Icon name={icons.x}/>
      </button>
    </header>
    <div class="columns">
      <ol class="wide">
        <li>
          <b>"Read the picture. "</b>
          "Follow a dark lock out from its letter, and count the notches to where it starts to "
          "curl. Each notch is a centimeter."
        </li>
        <li>
          <b>"Take a close look. "</b>
          "Press a lock's letter on the bench to see that lock alone, as large as it fits. It's "
          "free. Press the letter again for the whole head."
        </li>
        <li>
          <b>"Put a roller there. "</b>
          "Pick a size from the cart and press the lock, or drag one over. The picture outlines "
          "the stretch that it covers."
        </li>
        <li>
          <b>"Wind it. "</b>
          "Each quarter turn bends the hair by a right angle, and takes from 1 cm on a small "
          "roller to 4 cm on a jumbo. Clockwise bends to the right as you travel from the root."
        </li>
        <li>
          <b>"Copy across. "</b>
          "The "
          <Icon name={icons.copy_icon}/>
          " button beside a lock gives the opposite lock the same rollers, wound the other way, in "
          "place of its own. It's free, but that lock must be long enough, and the cart must have "
          "them all."
        </li>
        <li>
          <b>"Dry it. "</b>
          "A red ring marks where each lock first strays. Mend that before anything else, since "
          "every bend swings all the hair beyond it. The note under the lock says what to do, "
          "and what has to come out first. Fix it does all of that for you."
        </li>
        <li>
          <b>"Earn stars. "</b>
          "You get three if the first drying is right, two for the second or third, and one "
          "after that. Peek shows the curls swinging as you work, and limits you to two."
        </li>
      </ol>
      <shortcuts.Sheet commands={commands.commands}/>
    </div>
  </dialog.Dialog>
}
