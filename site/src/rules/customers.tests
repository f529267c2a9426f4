test "every customer's style can be made from the cart, and none is made already" {
  for customer in customers {
    style = customer.style
    made = style.make()
    for lock in 0..style.roots.size {
      expect made.shape(lock) == style.shape(lock)
      expect style.blank().shape(lock) != style.shape(lock)
    }
  }
}

test "a pair of locks curl in opposite ways, and are listed from left to right" {
  style = design(Cart { small: 2 }, pair(70, 90, [:straight(1), right(:small, 2)]))
  expect style.roots == [Root { around: -70, heading: -90 }, Root { around: 70, heading: 90 }]
  expect style.shape(0)
    == [:straight, :curl(:small, :counterclockwise), :curl(:small, :counterclockwise)]
  expect style.shape(1) == [:straight, :curl(:small, :clockwise), :curl(:small, :clockwise)]
}

test "no two customers share a name, since saved work goes by it" {
  expect Set.of(customers.map(it => it.name)).size == customers.size
}
