// Plans as many of the booked portions as can be ready in time, and reports the rest.
import ./book { Book }
import ./bookings { Order }
import ./kitchen { Kitchen }
import ./plan { Plan }
import ./schedule { TooLate }
import ./tub { Tub }
import ./units { Day }

// The list shows the work for this many days, counting today.
pub const days_shown = 7

pub type Cause = too_late(component: Text) | off_the_menu
pub data Shortage { order: Order, planned: Int, cause: Cause }
pub data Outlook { today: Day, plan: Plan, shortages: List<Shortage> }

pub fn look_ahead(book: Book, kitchen: Kitchen, today: Day) -> Outlook {
  // A later booking can't call for work on any day that's shown.
  last = today + days_shown - 1 + longest_notice(book, kitchen.tubs)
  var orders = List<Order>(), shortages = List<Shortage>()
  for order in bookings.orders(kitchen.bookings, book, today, last) {
    if book.desserts.has(order.dessert) {
      orders.push(order)
    } else {
      shortages.push(Shortage { order, planned: 0, cause: :off_the_menu })
    }
  }

  // The first `settled` orders are known to fit together, and have first call on what's scarce.
  var settled = 0
  loop {
    plan = schedule.plan_all(
      book,
      kitchen.tubs,
      orders.filter(order => order.portions > 0),
      today,
    ) catch TooLate(_) {
      if find_shortage(book, kitchen.tubs, orders[..=settled], today) is some(shortage) {
        orders[settled].portions = shortage.planned
        shortages.push(shortage)
      }

      settled += 1
      continue
    }

    return Outlook { today, plan, shortages: shortages.sorted_by(shortage => shortage.order.day) }
  }
}

// Returns the most days that can pass between starting work and serving what it goes into.
fn longest_notice(book: Book, tubs: [Tub]) -> Int {
  var notice = Map<Text, Int>()
  for name, recipe in book.recipes {
    var longest = 0
    for ingredient in recipe.ingredients {
      if notice.get(ingredient.name) is some(days) { longest = max(longest, days) }
    }

    notice[name] = longest + recipe.rests
  }

  waits = tubs.map(tub => if tub.state is :frozen(paused) { paused.wait } else { 0 })
  (notice.values().max() else 0) + (waits.max() else 0)
}

// Finds by bisection how much of the last order fits beside the others. Returns none if it all
// does.
fn find_shortage(book: Book, tubs: [Tub], orders: [Order], today: Day) -> Shortage? {
  order = orders[orders.size - 1]
  var trial = copy orders
  var component = try bottleneck(book, tubs, trial, today)
  var fits = 0, too_many = order.portions
  while fits + 1 < too_many {
    portions = (fits + too_many) / 2
    trial[trial.size - 1].portions = portions
    if bottleneck(book, tubs, trial, today) is some(name) {
      too_many = portions
      component = name
    } else {
      fits = portions
    }
  }

  Shortage { order, planned: fits, cause: :too_late(component) }
}

fn bottleneck(book: Book, tubs: [Tub], orders: [Order], today: Day) -> Text? {
  _ = schedule.plan_all(book, tubs, orders, today) catch TooLate(late) { return late.name }
  none
}
