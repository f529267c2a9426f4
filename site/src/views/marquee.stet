// The shop's sign, and the buttons that aren't about one customer.
import icons { Icon }
import ./book { Book }

pub view Marquee() {
  var shows_book = false

  <header class="marquee">
    <h1>"Set the Curls"</h1>
    <button aria-label="Customers" on.click={@shows_book = true}>
      <Icon name={icons.book_open}/>
      <span>"Customers"</span>
    </button>
  </header>
  if @shows_book { <Book on.close={@shows_book = false}/> }
}
