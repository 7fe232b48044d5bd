// Upcoming reservations, and the portions that they call for.
import ./book { Book }
import ./units { Count, Day }

// A day's guests, and the desserts that were ordered ahead, on top of what those guests will order.
pub data Booking { covers: Count = 0, preorders: Map<Text, Count> = Map() }

pub data Order { day: Day, dessert: Text, portions: Int }

// Returns the orders by day, and then in the menu's order. Preorders of a dessert that has left the
// menu come last, so that they can be reported as short.
pub fn orders(bookings: Map<Day, Booking>, book: Book) -> List<Order> {
  var found = List<Order>()
  for day in bookings.keys().sorted() {
    booking = bookings[day]
    var wanted = Map<Text, Int>()
    for name, dessert in book.desserts {
      wanted[name] = (booking.covers * dessert.sells).ceil_div(100)
    }

    for name, count in booking.preorders { wanted.get_or_insert(name, 0) += count }
    for dessert, portions in wanted {
      if portions > 0 { found.push(Order { day, dessert, portions }) }
    }
  }

  found
}
