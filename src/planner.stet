// Plans as many of the booked portions as can be ready in time, and reports the rest.
import ./book { Book, Ingredient }
import ./bookings { Order, ordered }
import ./calendar { Calendar }
import ./kitchen { Kitchen }
import ./plan { Plan }
import ./schedule { TooLate, bottleneck }
import ./tub { Tub }
import ./units { Day }

// The list shows the work for this many days, counting today.
pub const days_shown = 7

pub type Cause = too_late(component: Text) | off_the_menu
pub data Shortage { order: Order, planned: Int, cause: Cause }
pub data Outlook { today: Day, next_open: Day, plan: Plan, shortages: List<Shortage> }

spec fn reported(shortages: [Shortage], day: Day, dessert: Text) -> Int {
  shortages.sum(each => if each.order.day == day and each.order.dessert == dessert {
    each.order.portions - each.planned
  } else {
    0
  })
}

pub fn look_ahead(book: Book, kitchen: Kitchen, today: Day) -> Outlook {
  // So all that's claimed of a Plan is about these recipes and the tubs that are really there.
  claim if succeeds {
    result.today == today and result.plan.is_for(book, kitchen.tubs)
  }

  // Every portion that's booked for a day that's shown is either served or reported as short.
  claim if succeeds {
    every day in today..today + days_shown {
      every dessert: Text {
        result.plan.served(day, dessert) + reported(result.shortages, day, dessert)
          == bookings.booked(kitchen.bookings, book, day, dessert)
      }
    }
  }

  claim if succeeds {
    every short in result.shortages { 0 <= short.planned <= short.order.portions }
  }

  calendar = kitchen.calendar(book)
  notice = notice_by_dessert(book, kitchen.tubs)
  var orders = List<Order>(), shortages = List<Shortage>()
  booked = bookings.orders(kitchen.bookings, book)
  for done, order in booked {
    invariant adds_up(orders, shortages, booked[..done], today)

    if not book.desserts.has(order.dessert) {
      shortages.push(Shortage { order, planned: 0, cause: :off_the_menu })
    } else if order.day - notice[order.dessert] < today + days_shown {
      orders.push(order)  // A later one can't call for work on any day that's shown.
    }
  }

  // The first `settled` orders are known to fit together, and have first call on what's scarce.
  var settled = 0
  loop {
    invariant adds_up(orders, shortages, booked, today)

    plan = schedule.plan_all(
      book,
      calendar,
      kitchen.tubs,
      orders.filter(order => order.portions > 0),
      today,
    ) catch TooLate(_) {
      if find_shortage(book, calendar, kitchen.tubs, orders[..=settled], today) is some(shortage) {
        orders[settled].portions = shortage.planned
        shortages.push(shortage)
      }

      settled += 1
      continue
    }

    next_open = calendar.next_open(today)
    return Outlook {
      today,
      next_open,
      plan,
      shortages: shortages.sorted_by(shortage => shortage.order.day),
    }
  }
}

spec fn adds_up(orders: [Order], shortages: [Shortage], booked: [Order], today: Day) -> Bool {
  (every order in orders { order.portions >= 0 }) and every day in today..today + days_shown {
    every dessert: Text {
      ordered(orders, day, dessert) + reported(shortages, day, dessert)
        == ordered(booked, day, dessert)
    }
  }
}

// Returns the most days that can pass between starting work on each dessert and serving it.
fn notice_by_dessert(book: Book, tubs: [Tub]) -> Map<Text, Int> {
  claim every _, days in result { days >= 0 }

  var by_recipe = Map<Text, Int>()
  for name, recipe in book.recipes {
    invariant every _, notice in by_recipe { notice >= 0 }

    var days = recipe.rests + longest_notice(recipe.ingredients, by_recipe)
    for tub in tubs {
      invariant days >= 0

      if tub.state is :frozen(paused) and tub.name == name { days = max(days, paused.wait) }
    }

    by_recipe[name] = days
  }

  Map.of(book.desserts.values(), each => (each.name, longest_notice(each.ingredients, by_recipe)))
}

// What comes from the pantry needs no notice.
fn longest_notice(ingredients: [Ingredient], by_recipe: Map<Text, Int>) -> Int {
  claim if (every _, days in by_recipe { days >= 0 }) { result >= 0 }

  ingredients.map(each => by_recipe.get(each.name) else 0).max() else 0
}

// Finds by bisection how much of the last order fits beside the others. Returns none if it all
// does.
fn find_shortage(
  book: Book,
  calendar: Calendar,
  tubs: [Tub],
  orders: [Order],
  today: Day,
) -> Shortage? {
  claim if succeeds and result is some(short) {
    short.order == orders[orders.size - 1] and 0 <= short.planned <= max(short.order.portions, 0)
  }

  order = orders[orders.size - 1]
  var trial = copy orders
  var component = try bottleneck(book, calendar, tubs, trial, today)
  var fits = 0, too_many = order.portions
  while fits + 1 < too_many {
    portions = (fits + too_many) / 2
    trial[trial.size - 1].portions = portions
    if bottleneck(book, calendar, tubs, trial, today) is some(name) {
      too_many = portions
      component = name
    } else {
      fits = portions
    }
  }

  Shortage { order, planned: fits, cause: :too_late(component) }
}
