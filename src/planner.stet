// Plans as many of the booked portions as can be ready in time, and reports the rest.
import ./book { Book }
import ./bookings { Order, ordered }
import ./calendar { Calendar }
import ./kitchen { Kitchen }
import ./plan { Plan }
import ./schedule { TooLate, bottleneck }
import ./timing { Span, Timing }
import ./tub { Tub }
import ./units { Day }

// The list shows the work for this many days, counting today.
pub const days_shown = 7

pub type Cause = too_late(component: Text) | off_the_menu
pub data Shortage { order: Order, planned: Int, cause: Cause }
pub data Outlook { today: Day, next_open: Day, plan: Plan, shortages: List<Shortage> }

spec fn reported(shortages: [Shortage], day: Day, dessert: Text) -> Int {
  shortages.sum(each => if each.order.day == day and each.order.dessert == dessert {
    each.order.portions - each.planned
  } else {
    0
  })
}

pub fn look_ahead(book: Book, kitchen: Kitchen, today: Day) -> Outlook {
  // So all that's claimed of a Plan is about these recipes and the tubs that are really there.
  claim if succeeds {
    result.today == today and result.plan.is_for(book, kitchen.tubs)
  }

  // Every portion that's booked for a day that's shown is either served or reported as short.
  claim if succeeds {
    every day in today..today + days_shown {
      every dessert: Text {
        result.plan.served(day, dessert) + reported(result.shortages, day, dessert)
          == bookings.booked(kitchen.bookings, book, day, dessert)
      }
    }
  }

  claim if succeeds {
    every short in result.shortages { 0 <= short.planned <= short.order.portions }
  }

  calendar = kitchen.calendar(book)
  var timing = Timing(book, calendar, first_day: 0), horizons = Map<Text, Day>()
  for name, dessert in book.desserts {
    horizons[name] = timing.horizon(dessert.ingredients, kitchen.tubs, today + days_shown - 1)
  }

  is_ever_closed = calendar.is_ever_closed()
  var orders = List<Order>(), shortages = List<Shortage>()
  booked = bookings.orders(kitchen.bookings, book)
  for done, order in booked {
    invariant adds_up(orders, shortages, booked[..done], today)

    if not book.desserts.has(order.dessert) {
      shortages.push(Shortage { order, planned: 0, cause: :off_the_menu })
    } else if order.day <= horizons[order.dessert]
        or (is_ever_closed
          and depends_on_tubs(book, calendar, kitchen.tubs, order, today, edit timing)) {
      orders.push(order)
    }
  }

  // The first `settled` orders are known to fit together, and have first call on what's scarce.
  var settled = 0
  loop {
    invariant adds_up(orders, shortages, booked, today)

    plan = schedule.plan_all(
      book,
      calendar,
      kitchen.tubs,
      orders.filter(order => order.portions > 0),
      today,
    ) catch TooLate(_) {
      if find_shortage(book, calendar, kitchen.tubs, orders[..=settled], today) is some(shortage) {
        orders[settled].portions = shortage.planned
        shortages.push(shortage)
      }

      settled += 1
      continue
    }

    next_open = calendar.next_open(today)
    return Outlook {
      today,
      next_open,
      plan,
      shortages: shortages.sorted_by(shortage => shortage.order.day),
    }
  }
}

spec fn adds_up(orders: [Order], shortages: [Shortage], booked: [Order], today: Day) -> Bool {
  (every order in orders { order.portions >= 0 }) and every day in today..today + days_shown {
    every dessert: Text {
      ordered(orders, day, dessert) + reported(shortages, day, dessert)
        == ordered(booked, day, dessert)
    }
  }
}

// A later order calls for no work on a day that's shown. But if a closure keeps it from being made
// from scratch, and the tubs on record could supply it, they have to be kept for it.
fn depends_on_tubs(
  book: Book,
  calendar: Calendar,
  tubs: [Tub],
  order: Order,
  today: Day,
  edit timing: Timing,
) -> Bool {
  span = Span { day: order.day, through: order.day }
  not timing.can_have(book.desserts[order.dessert].ingredients, span)
    and bottleneck(book, calendar, tubs, [Order { ..order, portions: 1 }], today) is none
}

// Finds by bisection how much of the last order fits beside the others. Returns none if it all
// does.
fn find_shortage(
  book: Book,
  calendar: Calendar,
  tubs: [Tub],
  orders: [Order],
  today: Day,
) -> Shortage? {
  claim if succeeds and result is some(short) {
    short.order == orders[orders.size - 1] and 0 <= short.planned <= max(short.order.portions, 0)
  }

  order = orders[orders.size - 1]
  var trial = copy orders
  var component = try bottleneck(book, calendar, tubs, trial, today)
  var fits = 0, too_many = order.portions
  while fits + 1 < too_many {
    portions = (fits + too_many) / 2
    trial[trial.size - 1].portions = portions
    if bottleneck(book, calendar, tubs, trial, today) is some(name) {
      too_many = portions
      component = name
    } else {
      fits = portions
    }
  }

  Shortage { order, planned: fits, cause: :too_late(component) }
}
