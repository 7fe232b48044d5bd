// Chooses the orders that are due: those in the list's week, and later ones that bear on it.
import ./bookings { Order, ordered }
import ./schedule { bottleneck }
import ./share { Cause, Share, are_on_open_days, wanted }
import ./situation { Situation }
import ./span { Span }
import ./timing { Timing }
import ./units { Day }

// The list shows the work for this many days, counting today.
pub const days_shown = 7

// Returns the orders that the list has to plan or report, by day and then in the menu's order.
pub fn shares_due(situation: Situation) -> List<Share> {
  claim if succeeds {
    are_on_open_days(result, situation.calendar) and every share in result { share.granted == 0 }
  }

  claim if succeeds {
    every day in situation.today..situation.today + days_shown {
      every dessert: Text {
        wanted(result, day, dessert)
          == situation.calendar.portions_expected(situation.book, day, dessert)
      }
    }
  }

  Situation { book, calendar, tubs, today } = situation
  last_shown = today + days_shown - 1
  var timing = Timing(book, calendar, first_day: 0), horizons = Map<Text, Day>(), last = last_shown
  for name, dessert in book.desserts {
    invariant last >= last_shown and every _, horizon in horizons { horizon >= last_shown }

    horizons[name] = timing.horizon(dessert.ingredients, tubs, last_shown)
    last = max(last, horizons[name])
  }

  orders = bookings.orders(calendar.with_usual_trade(today, last), book)
  closure = calendar.first_closed(today, orders.last()?.day else today)
  var scratch = Timing(book, calendar, today), shares = List<Share>()
  for done, order in orders {
    invariant are_on_open_days(shares, calendar) and every share in shares { share.granted == 0 }
    invariant every day in today..today + days_shown {
      every name: Text {
        wanted(shares, day, name) == ordered(orders[..done], day, name)
      }
    }

    booked = calendar.portions_booked(book, order.day, order.dessert)
    dessert = book.desserts.get(order.dessert) else {
      shares.push(Share(order, booked, :off_the_menu))
      continue
    }

    is_due = order.day <= horizons[order.dessert]
    if not is_due and booked == 0 { continue }

    needs_tubs = closure is some(day)
      and day < order.day
      and not scratch.can_have(dessert.ingredients, Span.on(order.day))

    // A closure can rule out many orders, and it's much quicker to find that out one at a time.
    lacking = if needs_tubs {
      bottleneck(situation, [Order { ..order, portions: 1 }])
    } else {
      none
    }

    if is_due {
      shares.push(Share(order, booked, lacking.map(name => Cause.too_late(name))))
    } else if needs_tubs and lacking is none {
      // It calls for no work yet, but the tubs that it depends on have to be kept for it.
      shares.push(Share(Order { ..order, portions: booked }, booked, none))
    }
  }

  shares
}
