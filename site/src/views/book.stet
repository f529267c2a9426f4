// The appointment book, where the player chooses a customer.
import browser
import icons { Icon }
import widgets/dialog
import ../double_press
import ../paint/cameo { paint_cameo }
import ../progress
import ../rules/customer { Customer }
import ../rules/customers { customers }
import ../rules/ids { id_of }
import ../rules/studio { model }
import ../rules/visit { max_stars }
import ../rules/walk_in { Level }
import ../salon
import ./speech { Stars }

pub view Book(on.close) {
  earned = customers.sum(it => progress.best_stars(id_of(it)))
  walk_ins = Level.all.map(level => progress.next_in_line(level))
  dares: List<Customer> = if progress.dare() is some(dare) { [dare] } else { [] }

  <dialog.Dialog
    class="book"
    aria-label="Appointment book"
    on.close={on.close()}
    on.pointerdown={double_press.note(event)}
  >
    <header>
      <h2>"Appointment book"</h2>
      <p>"{earned} of {customers.size * max_stars} stars"</p>
      <button class="icon ghost" aria-label="Close" on.click={on.close()}>
        <Icon name={icons.x}/>
      </button>
    </header>
    <ul>
      for customer in customers + walk_ins + [model] + dares key id_of(customer) {
        <li>
          <Appointment
            customer={customer}
            on.choose={
              salon.seat(customer)
              on.close()
            }
          />
        </li>
      }
    </ul>
  </dialog.Dialog>
}

view Appointment(customer: Customer, on.choose) {
  is_seated = id_of(customer) == id_of(salon.customer)

  <button
    class="plain appointment"
    aria-current={is_seated}
    autofocus={is_seated}
    on.click={on.choose()}
  >
    <canvas aria-hidden="true" on.mount={paint_cameo(element, customer.style)}></canvas>
    <b>{customer.title}</b>
    <small>{customer.name}</small>
    if customer.origin == :studio {
      <small>"Invent one to share"</small>
    } else {
      <Stars count={progress.best_stars(id_of(customer))}/>
    }
    if customer.origin is :walk_in(walk_in) { <Record level={walk_in.level}/> }
  </button>
}

view Record(level: Level) {
  streak = progress.run_of(level)

  <small class="record">"{progress.served(level)} served"</small>
  <small class="record">"Run {streak.length}, best {streak.best}"</small>
}
