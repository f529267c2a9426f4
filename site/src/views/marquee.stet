// The shop's sign, and the buttons that aren't about one customer.
import icons { Icon }
import ../sound
import ./book { Book }
import ./help { Help }

pub view Marquee() {
  var shows_book = false
  var shows_help = false

  <header class="marquee">
    <h1>"Set the Curls"</h1>
    <button aria-label="Customers" on.click={@shows_book = true}>
      <Icon name={icons.book_open}/>
      <span>"Customers"</span>
    </button>
    <button aria-label="How to play" on.click={@shows_help = true}>
      <Icon name={icons.circle_question_mark}/>
      <span>"How to play"</span>
    </button>
    <button
      aria-label="Sound"
      data-tip="Sound"
      aria-pressed={not sound.is_muted}
      on.click={sound.toggle()}
    >
      <Icon name={if sound.is_muted { icons.volume_x } else { icons.volume_2 }}/>
    </button>
  </header>
  if @shows_help { <Help on.close={@shows_help = false}/> }
  if @shows_book { <Book on.close={@shows_book = false}/> }
}
