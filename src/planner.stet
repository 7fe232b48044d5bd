// Plans as many of the expected portions as can be ready in time, and reports the rest.
import ./book { Book }
import ./bookings { Order }
import ./due { days_shown, shares_due }
import ./kitchen { Kitchen }
import ./plan { Plan }
import ./rescue { Request, Rescue }
import ./schedule { TooLate, bottleneck }
import ./share {
  Cause, Share, are_on_open_days, have_same_orders, only_cuts, placed, serves, to_plan,
  want_the_same, wanted,
}
import ./situation { Situation }
import ./span { Span }
import ./timing { Timing }
import ./trials { Trials }
import ./units { Day }

// `order` has all the portions that are expected, of which some are `booked`.
pub data Shortage { order: Order, booked: Int, planned: Int, cause: Cause }
pub data Outlook { today: Day, next_open: Day, plan: Plan, shortages: List<Shortage> }

spec fn reported(shortages: [Shortage], day: Day, dessert: Text) -> Int {
  shortages.sum(each => if each.order.day == day and each.order.dessert == dessert {
    each.order.portions - each.planned
  } else {
    0
  })
}

pub fn look_ahead(book: Book, kitchen: Kitchen, today: Day) -> Outlook {
  // So all that's claimed of a Plan is about these recipes and the tubs that are really there.
  claim if succeeds {
    result.today == today and result.plan.is_for(book, kitchen.tubs)
  }

  // Every portion that's expected on a day that's shown is either served or reported as short.
  claim if succeeds {
    every day in today..today + days_shown {
      every dessert: Text {
        result.plan.served(day, dessert) + reported(result.shortages, day, dessert)
          == kitchen.calendar(book).portions_expected(book, day, dessert)
      }
    }
  }

  claim if succeeds {
    every short in result.shortages { 0 <= short.planned <= short.order.portions }
  }

  // Nothing is made, thawed or served on a closed day.
  claim if succeeds {
    every step in result.plan.steps { kitchen.calendar(book).is_open(step.day) }
  }

  situation = Situation(book, kitchen, today)
  var shares = shares_due(situation)
  spec as_due = shares
  first_plan = plan_what_fits(situation, edit shares)
  plan = rescue_shortages(situation, edit shares, first_plan)
  proof want_the_same(shares, as_due)
  Outlook {
    today,
    next_open: situation.calendar.next_open(today),
    plan,
    shortages: shortages(shares),
  }
}

// Plans as much of the shares as the rules of thumb can fit in.
fn plan_what_fits(situation: Situation, edit shares: [Share]) -> Plan {
  proved require are_on_open_days(shares, situation.calendar)
    and every share in shares { share.granted == 0 }
  claim if succeeds { serves(result, shares, situation) }
  claim if succeeds { have_same_orders(shares, old shares) }

  var trials = Trials(situation)
  if trials.bottleneck(to_plan(shares, shares.size), situation.today) is not none {
    if shares.any(share => share.booked < share.planned) {
      grant_bookings(edit trials, edit shares)
    }

    cut_to_fit(edit trials, edit shares)
  }

  orders = to_plan(shares, shares.size)
  schedule.plan_all(situation, orders, none, trials.lessons) catch TooLate(_) {
    panic("these are the orders of the last trial that succeeded")
  }
}

// Plans the bookings as if there were no other trade, which can then have only what's left.
fn grant_bookings(edit trials: Trials, edit shares: [Share]) {
  proved require every share in shares { share.granted == 0 }
  claim if succeeds { have_same_orders(shares, old shares) }

  for edit share in shares { share.set_planned(min(share.planned, share.booked)) }
  cut_to_fit(edit trials, edit shares)
  for edit share in shares { share.grant() }
}

// Lists the shortages by day, with those of desserts that have left the menu first.
fn shortages(shares: [Share]) -> List<Shortage> {
  claim every short in result { 0 <= short.planned <= short.order.portions }
  claim every day: Day {
    every dessert: Text {
      placed(shares, day, dessert) + reported(result, day, dessert) == wanted(shares, day, dessert)
    }
  }

  var found = List<Shortage>()
  for done, share in shares {
    invariant every day: Day {
      every dessert: Text {
        placed(shares[..done], day, dessert) + reported(found, day, dessert)
          == wanted(shares[..done], day, dessert)
      }
    }

    Share { order, booked, planned, .. } = share
    if planned == order.portions { continue }
    cause = share.cause else panic("portions are only left out for a cause")
    found.push(Shortage { order, booked, planned, cause })
  }

  found.sorted_by(short => (short.order.day, short.cause is not :off_the_menu))
}

// About how many orders the trials draft in a second.
const orders_drafted_per_second = 500_000

// Cuts the planned portions until they can all be made. Earlier shares have first call.
fn cut_to_fit(edit trials: Trials, edit shares: [Share]) {
  claim if succeeds { have_same_orders(shares, old shares) }

  // Nothing that was granted is taken back.
  claim if succeeds {
    every at, before in old shares { shares[at].planned >= before.granted }
  }

  // The first `settled` shares are known to fit together, and beside what the others were granted.
  // All the rest are tried at once, and failing that, in strides that grow until they go too far.
  var settled = 0, stride: Int? = none, drafted_at_last_cut = trials.orders_drafted
  while settled < shares.size {
    if shares[settled].planned == shares[settled].granted {
      settled += 1
      continue
    }

    count = min(settled + (stride else shares.size), shares.size)
    component = trials.bottleneck(to_plan(shares, count), shares[settled].order.day) else {
      stride = 2 * (count - settled)
      settled = count
      continue
    }

    if count > settled + 1 {
      stride = if stride is none { 1 } else { (count - settled) / 2 }
      continue
    }

    cut_one(edit trials, edit shares, settled, component)
    if (trials.orders_drafted - drafted_at_last_cut) * (shares.size - settled)
        > 3 * orders_drafted_per_second {
      cut_ahead(trials, edit shares, settled)
    }

    drafted_at_last_cut = trials.orders_drafted
    settled += 1
    stride = none
  }
}

// Cuts one share, which is too much for the `lacking` component, to what fits. That's found by
// bisection.
fn cut_one(edit trials: Trials, edit shares: [Share], at: Size, lacking: Text) {
  claim only_cuts(old shares, shares)

  var fits = shares[at].granted, too_many = shares[at].planned, component = lacking
  while fits + 1 < too_many {
    // This keeps the proof quick.
    invariant shares[at].granted <= fits <= too_many <= shares[at].order.portions

    portions = (fits + too_many) / 2
    shares[at].set_planned(portions)
    if trials.bottleneck(to_plan(shares, at + 1), shares[at].order.day) is some(name) {
      too_many = portions
      component = name
    } else {
      fits = portions
    }
  }

  shares[at].cut(fits, component)
}

// Something that has run out may stay out for months, and trials for each of those days could take
// minutes. So if the share `at` got nothing more, later ones are cut by what the others leave over.
fn cut_ahead(trials: Trials, edit shares: [Share], at: Size) {
  claim if succeeds { only_cuts(old shares, shares) }

  short = copy shares[at]
  some(:too_late(component)) = short.cause else return
  if short.planned > short.granted or shares.size <= schedule.many_orders { return }
  if not schedule.takes_weeks(trials.situation.book.recipes[component]) { return }

  // A walk-in may be served by moving the work for a later booking, which only a trial would find.
  if shares[at..].any(share => share.granted > 0 and share.order.day > short.order.day) {
    if trials.orders_drafted > orders_drafted_per_second {
      cut_to_leftovers(trials, edit shares, at, component)
    }
  } else if short.order.day >= trials.situation.today + schedule.days_affected {
    cut_repeats(trials, edit shares, at, component)
  }
}

// Cuts the dessert's later shares, if what's left over lacks the component for even one portion.
fn cut_repeats(trials: Trials, edit shares: [Share], at: Size, component: Text) {
  claim if succeeds { only_cuts(old shares, shares) }

  Order { day, dessert, .. } = copy shares[at].order
  Situation { book, calendar, today, .. } = trials.situation
  left_over = Situation { ..trials.situation, tubs: trials.leftovers }
  plate = book.desserts[dessert].ingredients
  var scratch = Timing(book, calendar, today), tried = Set<List<Bool>>()
  for later in at + 1..shares.size {
    share = copy shares[later]
    if share.order.dessert != dessert or share.planned == share.granted { continue }
    one = Order { ..share.order, portions: 1 }
    if bottleneck(left_over, [one]) != component { continue }

    // Earlier work might be shifted to serve a booking soon after, or one with more of its plate to
    // be had from scratch. So those get a trial.
    from_scratch = plate.map(ingredient => scratch.can_have([ingredient], Span.on(one.day)))
    if share.granted < share.booked and (one.day <= day + 7 or not tried.has(from_scratch)) {
      var aside = copy trials
      if aside.bottleneck(to_plan(shares, at + 1) + [one], one.day) is none { continue }
      tried.add(from_scratch)
    }

    shares[later].cut(share.granted, component)
  }
}

// Serves the later shares in turn from what's left over, and cuts those that lack the component.
fn cut_to_leftovers(trials: Trials, edit shares: [Share], at: Size, component: Text) {
  claim if succeeds { only_cuts(old shares, shares) }

  var leftovers = copy trials.leftovers
  for later in at + 1..shares.size {
    edit share = shares[later]
    if share.planned == share.granted { continue }
    extra = Order { ..share.order, portions: share.planned - share.granted }
    tubs = leftovers.filter(tub => tub.use_by + schedule.days_affected >= extra.day)
    var alone = Trials(Situation { ..trials.situation, tubs })
    if alone.bottleneck([extra], extra.day) == component {
      var served = [Share(extra, 0, none)]
      cut_one(edit alone, edit served, 0, component)
      share.cut(share.granted + served[0].planned, component)
    }

    leftovers = alone.leftovers
  }
}

// A booked portion is only lost if a booking that comes before it has gained one.
spec fn is_fair_change(before: [Share], after: [Share]) -> Bool {
  after.size == before.size and every at, share in before {
    if after[at].planned < min(share.planned, share.booked) {
      any earlier in 0..at {
        before[earlier].planned < min(after[earlier].planned, before[earlier].booked)
      }
    }
  }
}

// Gives each shortage in turn, the booked ones first, whatever more an exact search can find for
// it.
fn rescue_shortages(situation: Situation, edit shares: List<Share>, take plan: Plan) -> Plan {
  proved require serves(plan, shares, situation)
  claim if succeeds { serves(result, shares, situation) }
  claim if succeeds {
    have_same_orders(shares, old shares) and is_fair_change(old shares, shares)
  }

  before = copy shares
  var rescue = Rescue(situation), requests = requests_of(shares)
  for at in 0..requests.size {
    invariant serves(plan, shares, situation)
    invariant have_same_orders(shares, before) and is_fair_change(before, shares)

    proposal = rescue.propose(plan, requests, at) else continue
    changed = with_portions(before, proposal.planned, shares[at % shares.size].cause)
    orders = to_plan(changed, changed.size)
    plan = schedule.plan_all(situation, orders, proposal.work) catch TooLate(_) { continue }

    shares = changed
    requests = requests_of(shares)
  }

  // What's lacking for one more portion may now be something else.
  for at, edit share in shares {
    if share.planned == before[at].planned { continue }
    one = Order { ..share.order, portions: 1 }
    if bottleneck(Situation { ..situation, tubs: plan.tubs }, [one]) is some(name) {
      share.cut(share.planned, name)
    }
  }

  plan
}

// Returns a request for each share's booked portions, and then one for the rest of each.
fn requests_of(shares: [Share]) -> List<Request> {
  var booked = List<Request>(), others = List<Request>()
  for share in shares {
    Share { order, planned, .. } = share
    lacking: Text? = if share.cause is some(:too_late(name)) { name } else { none }
    booked.push(Request {
      order: Order { ..order, portions: share.booked },
      planned: min(planned, share.booked),
      is_booked: true,
      lacking: if planned < share.booked { lacking } else { none },
    })

    others.push(Request {
      order: Order { ..order, portions: order.portions - share.booked },
      planned: max(planned - share.booked, 0),
      is_booked: false,
      lacking: if share.booked <= planned < order.portions { lacking } else { none },
    })
  }

  booked + others
}

// Gives the shares what's `planned` for their requests. Any that's newly short has this `cause`.
fn with_portions(before: [Share], planned: [Int], cause: Cause?) -> List<Share> {
  claim have_same_orders(result, before) and is_fair_change(before, result)

  var shares = List<Share>(), has_gained = false
  spec var gainer = 0
  for at, share in before {
    invariant if has_gained {
      0 <= gainer < at
        and before[gainer].planned < min(shares[gainer].planned, before[gainer].booked)
    }

    portions = planned[at] + planned[before.size + at]
    if not 0 <= portions <= share.order.portions { panic("no request gets more than it wants") }
    if portions < min(share.planned, share.booked) and not has_gained {
      panic("a booked portion only gives way to an earlier one")
    }

    if not has_gained and share.planned < min(portions, share.booked) {
      has_gained = true
      spec gainer = at
    }

    shares.push(share.replanned(portions, cause))
  }

  shares
}
