import ./rules/customers { customers }
import ./views/cameo { Cameo }

view Page() {
  <main>
    for customer in customers key customer.name { <Cameo customer={customer}/> }
  </main>
}
