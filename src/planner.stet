// Plans as many of the expected portions as can be ready in time, and reports the rest.
import ./book { Book }
import ./bookings { Order }
import ./cutting { plan_what_fits }
import ./due { days_shown, shares_due }
import ./kitchen { Kitchen }
import ./plan { Plan }
import ./rescue { Request, Rescue }
import ./schedule { TooLate, bottleneck }
import ./share { Cause, Share, have_same_orders, placed, serves, to_plan, want_the_same, wanted }
import ./situation { Situation }
import ./units { Day }

// `order` has all the portions that are expected, of which some are `booked`.
pub data Shortage { order: Order, booked: Int, planned: Int, cause: Cause }
pub data Outlook { today: Day, next_open: Day, plan: Plan, shortages: List<Shortage> }

spec fn reported(shortages: [Shortage], day: Day, dessert: Text) -> Int {
  shortages.sum(each => if each.order.day == day and each.order.dessert == dessert {
    each.order.portions - each.planned
  } else {
    0
  })
}

pub fn look_ahead(book: Book, kitchen: Kitchen, today: Day) -> Outlook {
  // So all that's claimed of a Plan is about these recipes and the tubs that are really there.
  claim if succeeds {
    result.today == today and result.plan.is_for(book, kitchen.tubs)
  }

  // Every portion that's expected on a day that's shown is either served or reported as short.
  claim if succeeds {
    every day in today..today + days_shown {
      every dessert: Text {
        result.plan.served(day, dessert) + reported(result.shortages, day, dessert)
          == kitchen.calendar(book).portions_expected(book, day, dessert)
      }
    }
  }

  claim if succeeds {
    every short in result.shortages { 0 <= short.planned <= short.order.portions }
  }

  // Nothing is made, thawed or served on a closed day.
  claim if succeeds {
    every step in result.plan.steps { kitchen.calendar(book).is_open(step.day) }
  }

  situation = Situation(book, kitchen, today)
  var shares = shares_due(situation)
  spec as_due = shares
  first_plan = plan_what_fits(situation, edit shares)
  plan = rescue_shortages(situation, edit shares, first_plan)
  proof want_the_same(shares, as_due)
  Outlook {
    today,
    next_open: situation.calendar.next_open(today),
    plan,
    shortages: shortages(shares),
  }
}

// Lists the shortages by day, with those of desserts that have left the menu first.
fn shortages(shares: [Share]) -> List<Shortage> {
  claim every short in result { 0 <= short.planned <= short.order.portions }
  claim every day: Day {
    every dessert: Text {
      placed(shares, day, dessert) + reported(result, day, dessert) == wanted(shares, day, dessert)
    }
  }

  var found = List<Shortage>()
  for done, share in shares {
    invariant every day: Day {
      every dessert: Text {
        placed(shares[..done], day, dessert) + reported(found, day, dessert)
          == wanted(shares[..done], day, dessert)
      }
    }

    Share { order, booked, planned, .. } = share
    if planned == order.portions { continue }
    cause = share.cause else panic("portions are only left out for a cause")
    found.push(Shortage { order, booked, planned, cause })
  }

  found.sorted_by(short => (short.order.day, short.cause is not :off_the_menu))
}

// A booked portion is only lost if a booking that comes before it has gained one.
spec fn is_fair_change(before: [Share], after: [Share]) -> Bool {
  after.size == before.size and every at, share in before {
    if after[at].planned < min(share.planned, share.booked) {
      any earlier in 0..at {
        before[earlier].planned < min(after[earlier].planned, before[earlier].booked)
      }
    }
  }
}

// Gives each shortage in turn, the booked ones first, whatever more an exact search can find for
// it.
fn rescue_shortages(situation: Situation, edit shares: List<Share>, take plan: Plan) -> Plan {
  proved require serves(plan, shares, situation)
  claim if succeeds { serves(result, shares, situation) }
  claim if succeeds {
    have_same_orders(shares, old shares) and is_fair_change(old shares, shares)
  }

  before = copy shares
  var rescue = Rescue(situation), requests = requests_of(shares)
  for at in 0..requests.size {
    invariant serves(plan, shares, situation)
    invariant have_same_orders(shares, before) and is_fair_change(before, shares)

    proposal = rescue.propose(plan, requests, at) else continue
    changed = with_portions(before, proposal.planned, shares[at % shares.size].cause)
    orders = to_plan(changed, changed.size)
    plan = schedule.plan_all(situation, orders, proposal.work) catch TooLate(_) { continue }

    shares = changed
    requests = requests_of(shares)
  }

  // What's lacking for one more portion may now be something else.
  for at, edit share in shares {
    if share.planned == before[at].planned { continue }
    one = Order { ..share.order, portions: 1 }
    if bottleneck(Situation { ..situation, tubs: plan.tubs }, [one]) is some(name) {
      share.cut(share.planned, name)
    }
  }

  plan
}

// Returns a request for each share's booked portions, and then one for the rest of each.
fn requests_of(shares: [Share]) -> List<Request> {
  var booked = List<Request>(), others = List<Request>()
  for share in shares {
    Share { order, planned, .. } = share
    lacking: Text? = if share.cause is some(:too_late(name)) { name } else { none }
    booked.push(Request {
      order: Order { ..order, portions: share.booked },
      planned: min(planned, share.booked),
      is_booked: true,
      lacking: if planned < share.booked { lacking } else { none },
    })

    others.push(Request {
      order: Order { ..order, portions: order.portions - share.booked },
      planned: max(planned - share.booked, 0),
      is_booked: false,
      lacking: if share.booked <= planned < order.portions { lacking } else { none },
    })
  }

  booked + others
}

// Gives the shares what's `planned` for their requests. Any that's newly short has this `cause`.
fn with_portions(before: [Share], planned: [Int], cause: Cause?) -> List<Share> {
  claim have_same_orders(result, before) and is_fair_change(before, result)

  var shares = List<Share>(), has_gained = false
  spec var gainer = 0
  for at, share in before {
    invariant if has_gained {
      0 <= gainer < at
        and before[gainer].planned < min(shares[gainer].planned, before[gainer].booked)
    }

    portions = planned[at] + planned[before.size + at]
    if not 0 <= portions <= share.order.portions { panic("no request gets more than it wants") }
    if portions < min(share.planned, share.booked) and not has_gained {
      panic("a booked portion only gives way to an earlier one")
    }

    if not has_gained and share.planned < min(portions, share.booked) {
      has_gained = true
      spec gainer = at
    }

    shares.push(share.replanned(portions, cause))
  }

  shares
}
