// Plans as many of the expected portions as can be ready in time, and reports the rest. It
// takes the orders that are due (due.stet), cuts them to fit (cutting.stet), and then searches
// exactly for what's still short (rescue.stet).
import ./book { Book }
import ./bookings { Order }
import ./cutting { plan_what_fits }
import ./due { days_shown, shares_due }
import ./kitchen { Kitchen }
import ./plan { Plan }
import ./rescue { rescue_shortages }
import ./share { Cause, Share, placed, want_the_same, wanted }
import ./situation { Situation }
import ./units { Day }

// `order` has all the portions that are expected, of which some are `booked`.
pub data Shortage { order: Order, booked: Int, planned: Int, cause: Cause }
pub data Outlook { today: Day, next_open: Day, plan: Plan, shortages: List<Shortage> }

spec fn reported(shortages: [Shortage], day: Day, dessert: Text) -> Int {
  shortages.sum(each => if each.order.day == day and each.order.dessert == dessert {
    each.order.portions - each.planned
  } else {
    0
  })
}

pub fn look_ahead(book: Book, kitchen: Kitchen, today: Day) -> Outlook {
  // So all that's claimed of a Plan is about these recipes and the tubs that are really there.
  claim if succeeds {
    result.today == today and result.plan.is_for(book, kitchen.tubs)
  }

  // Every portion that's expected on a day that's shown is either served or reported as short.
  claim if succeeds {
    every day in today..today + days_shown {
      every dessert: Text {
        result.plan.served(day, dessert) + reported(result.shortages, day, dessert)
          == kitchen.calendar(book).portions_expected(book, day, dessert)
      }
    }
  }

  claim if succeeds {
    every short in result.shortages { 0 <= short.planned <= short.order.portions }
  }

  // Nothing is made, thawed or served on a closed day.
  claim if succeeds {
    every step in result.plan.steps { kitchen.calendar(book).is_open(step.day) }
  }

  situation = Situation(book, kitchen, today)
  var shares = shares_due(situation)
  spec as_due = shares
  first_plan = plan_what_fits(situation, edit shares)
  plan = rescue_shortages(situation, edit shares, first_plan)
  proof want_the_same(shares, as_due)
  Outlook {
    today,
    next_open: situation.calendar.next_open(today),
    plan,
    shortages: shortages(shares),
  }
}

// Lists the shortages by day, with those of desserts that have left the menu first.
fn shortages(shares: [Share]) -> List<Shortage> {
  claim every short in result { 0 <= short.planned <= short.order.portions }
  claim every day: Day {
    every dessert: Text {
      placed(shares, day, dessert) + reported(result, day, dessert) == wanted(shares, day, dessert)
    }
  }

  var found = List<Shortage>()
  for done, share in shares {
    invariant every day: Day {
      every dessert: Text {
        placed(shares[..done], day, dessert) + reported(found, day, dessert)
          == wanted(shares[..done], day, dessert)
      }
    }

    Share { order, booked, planned, .. } = share
    if planned == order.portions { continue }
    cause = share.cause else panic("portions are only left out for a cause")
    found.push(Shortage { order, booked, planned, cause })
  }

  found.sorted_by(short => (short.order.day, short.cause is not :off_the_menu))
}
