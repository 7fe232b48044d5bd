// Upcoming reservations, and the portions that they call for.
import ./book { Book }
import ./units { Count, Day }
import ./usual { Trade }

// A day's guests, and the desserts that were ordered ahead, on top of what those guests will order.
pub data Booking {
  covers: Count = 0,
  preorders: Map<Text, Count> = Map(),
  expected: Trade? = none,  // This replaces the day's usual line.
}

pub fn Booking.has_any(self) -> Bool { @covers > 0 or @preorders.any((_, count) => count > 0) }

pub data Order { day: Day, dessert: Text, portions: Int }

pub spec fn Order.portions_of(self, day: Day, dessert: Text) -> Int {
  if @day == day and @dessert == dessert { @portions } else { 0 }
}

pub spec fn ordered(orders: [Order], day: Day, dessert: Text) -> Int {
  orders.sum(order => order.portions_of(day, dessert))
}

// A dessert's share of the covers, rounded up, and its preorders.
pub spec fn Booking.portions_of(self, book: Book, name: Text) -> Int {
  sells = book.desserts.get(name)?.sells else 0
  (@covers * sells).ceil_div(100) + (@preorders.get(name) else 0)
}

pub spec fn booked(bookings: Map<Day, Booking>, book: Book, day: Day, dessert: Text) -> Int {
  if bookings.get(day) is some(booking) { booking.portions_of(book, dessert) } else { 0 }
}

// Returns the orders by day, and then in the menu's order. Preorders of a dessert that has left the
// menu come last, so that they can be reported as short.
pub fn orders(bookings: Map<Day, Booking>, book: Book) -> List<Order> {
  claim every order in result { order.portions > 0 }
  claim every order in result {
    bookings.get(order.day) is some(booking) and booking.has_any()
  }

  claim every day: Day {
    every dessert: Text {
      ordered(result, day, dessert) == booked(bookings, book, day, dessert)
    }
  }

  var found = List<Order>()
  days = bookings.keys().sorted()
  for done, day in days {
    invariant every other: Day {
      every dessert: Text {
        ordered(found, other, dessert)
          == if days[..done].has(other) { booked(bookings, book, other, dessert) } else { 0 }
      }
    }

    prove not days[..done].has(day)
    found.append(bookings[day].orders(book, day))
  }

  found
}

pub fn Booking.orders(self, book: Book, day: Day) -> List<Order> {
  claim every order in result { order.portions > 0 }
  claim every order in result { order.day == day and @has_any() }
  claim every other: Day {
    every dessert: Text {
      ordered(result, other, dessert) == if other == day { @portions_of(book, dessert) } else { 0 }
    }
  }

  var wanted = Map<Text, Int>()
  for name, dessert in book.desserts {
    invariant every other: Text {
      (wanted.get(other) else 0)
        == if _rest.has(other) {
          0
        } else {
          @portions_of(book, other) - (@preorders.get(other) else 0)
        }
    }

    wanted[name] = (@covers * dessert.sells).ceil_div(100)
  }

  for name, count in @preorders {
    invariant every other: Text {
      (wanted.get(other) else 0)
        == @portions_of(book, other)
          - (if _rest.has(other) { @preorders.get(other) else 0 } else { 0 })
    }

    wanted.get_or_insert(name, 0) += count
  }

  var found = List<Order>()
  for dessert, portions in wanted {
    invariant every other: Day {
      every name: Text {
        ordered(found, other, name)
          == if other == day and not _rest.has(name) { @portions_of(book, name) } else { 0 }
      }
    }

    if portions > 0 { found.push(Order { day, dessert, portions }) }
  }

  found
}
