// Which days are open, and how many guests to plan for: the usual week, with each date's own lines.
import ./book { Book }
import ./bookings { Booking, Order }
import ./units { Count, Day }
import ./usual { Trade, Usual }

pub data Calendar { usual: read Usual, bookings: read Map<Day, Booking> }

fn Calendar.trade(self, day: Day) -> Trade { @bookings.get(day)?.expected else @usual.on(day) }

// A date that was booked before its weekday was closed stays open.
pub fn Calendar.is_open(self, day: Day) -> Bool {
  @trade(day) is not :closed or (@bookings.get(day) is some(booking) and booking.has_any())
}

pub spec fn are_open(orders: [Order], calendar: Calendar) -> Bool {
  every order in orders { calendar.is_open(order.day) }
}

pub fn Calendar.is_ever_closed(self) -> Bool {
  @usual.is_ever_closed() or @bookings.any((_, booking) => booking.expected is some(:closed))
}

pub fn Calendar.first_closed(self, first: Day, last: Day) -> Day? {
  for day in first..=last {
    if not @is_open(day) { return day }
  }

  none
}

// Returns `latest` if it's open, and otherwise the last open day before it.
pub fn Calendar.last_open(self, latest: Day) -> Day {
  claim result <= latest and @is_open(result)
  claim every day in result + 1..=latest { not @is_open(day) }

  var day = latest
  while not @is_open(day) { day -= 1 }
  day
}

pub fn Calendar.next_open(self, after: Day) -> Day {
  claim result > after and @is_open(result)
  claim every day in after + 1..result { not @is_open(day) }

  var day = after + 1
  while not @is_open(day) { day += 1 }
  day
}

// Returns the covers that are planned for.
pub fn Calendar.covers(self, day: Day) -> Count {
  booked = @bookings.get(day)?.covers else 0
  if @trade(day) is :covers(expected) { max(expected, booked) } else { booked }
}

// A dessert's share of the larger of the usual and the booked covers, with its preorders on top.
pub spec fn Calendar.portions_expected(self, book: Book, day: Day, dessert: Text) -> Int {
  booking = @bookings.get(day) else Booking {}
  trade = booking.expected else @usual.on(day)
  usual = if trade is :covers(count) { count } else { 0 }
  Booking { ..booking, covers: max(usual, booking.covers) }.portions_of(book, dessert)
}

pub fn Calendar.portions_booked(self, book: Book, day: Day, dessert: Text) -> Int {
  claim result == bookings.booked(@bookings, book, day, dessert)

  booking = @bookings.get(day) else return 0
  sells = book.desserts.get(dessert)?.sells else 0
  (booking.covers * sells).ceil_div(100) + (booking.preorders.get(dessert) else 0)
}

pub spec fn Calendar.is_filled_in(self, expected: Map<Day, Booking>, day: Day) -> Bool {
  booking = expected.get(day) else Booking {}
  booking.covers == @covers(day)
    and booking.preorders == (@bookings.get(day) else Booking {}).preorders
}

// Returns the bookings as they'd be if the guests who are expected on these days had all booked.
pub fn Calendar.with_usual_trade(self, first: Day, last: Day) -> Map<Day, Booking> {
  claim every day, booking in result {
    if booking.has_any() { @is_open(day) }
  }

  claim every day in first..=last { @is_filled_in(result, day) }

  var expected = copy @bookings
  for day in first..last + 1 {
    invariant every other, booking in expected {
      if booking.has_any() { @is_open(other) }
    }

    invariant every other in first..day { @is_filled_in(expected, other) }
    invariant every other: Day {
      if other >= day { expected.get(other) == @bookings.get(other) }
    }

    covers = @covers(day)
    if covers > 0 { expected.get_or_insert(day, Booking {}).covers = covers }
  }

  expected
}
