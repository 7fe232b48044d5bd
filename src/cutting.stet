// Cuts the shares down to what the rules of thumb can make, the booked portions first.
import ./bookings { Order }
import ./plan { Plan }
import ./schedule { TooLate, bottleneck }
import ./share { Share, are_on_open_days, have_same_orders, only_cuts, serves, to_plan }
import ./situation { Situation }
import ./span { Span }
import ./timing { Timing }
import ./trials { Trials }

// Plans as much of the shares as the rules of thumb can fit in.
pub fn plan_what_fits(situation: Situation, edit shares: [Share]) -> Plan {
  proved require are_on_open_days(shares, situation.calendar)
    and every share in shares { share.granted == 0 }
  claim if succeeds { serves(result, shares, situation) }
  claim if succeeds { have_same_orders(shares, old shares) }

  var trials = Trials(situation)
  if trials.bottleneck(to_plan(shares, shares.size), situation.today) is not none {
    if shares.any(share => share.booked < share.planned) {
      grant_bookings(edit trials, edit shares)
    }

    cut_to_fit(edit trials, edit shares)
  }

  orders = to_plan(shares, shares.size)
  schedule.plan_all(situation, orders, none, trials.lessons) catch TooLate(_) {
    panic("these are the orders of the last trial that succeeded")
  }
}

// Plans the bookings as if there were no other trade, which can then have only what's left.
fn grant_bookings(edit trials: Trials, edit shares: [Share]) {
  proved require every share in shares { share.granted == 0 }
  claim if succeeds { have_same_orders(shares, old shares) }

  for edit share in shares { share.set_planned(min(share.planned, share.booked)) }
  cut_to_fit(edit trials, edit shares)
  for edit share in shares { share.grant() }
}

// About how many orders the trials draft in a second.
const orders_drafted_per_second = 500_000

// Cuts the planned portions until they can all be made. Earlier shares have first call.
fn cut_to_fit(edit trials: Trials, edit shares: [Share]) {
  claim if succeeds { have_same_orders(shares, old shares) }

  // Nothing that was granted is taken back.
  claim if succeeds {
    every at, before in old shares { shares[at].planned >= before.granted }
  }

  // The first `settled` shares are known to fit together, and beside what the others were granted.
  // All the rest are tried at once, and failing that, in strides that grow until they go too far.
  var settled = 0, stride: Int? = none, drafted_at_last_cut = trials.orders_drafted
  while settled < shares.size {
    if shares[settled].planned == shares[settled].granted {
      settled += 1
      continue
    }

    count = min(settled + (stride else shares.size), shares.size)
    component = trials.bottleneck(to_plan(shares, count), shares[settled].order.day) else {
      stride = 2 * (count - settled)
      settled = count
      continue
    }

    if count > settled + 1 {
      stride = if stride is none { 1 } else { (count - settled) / 2 }
      continue
    }

    cut_one(edit trials, edit shares, settled, component)
    if (trials.orders_drafted - drafted_at_last_cut) * (shares.size - settled)
        > 3 * orders_drafted_per_second {
      cut_ahead(trials, edit shares, settled)
    }

    drafted_at_last_cut = trials.orders_drafted
    settled += 1
    stride = none
  }
}

// Cuts one share, which is too much for the `lacking` component, to what fits. That's found by
// bisection.
fn cut_one(edit trials: Trials, edit shares: [Share], at: Size, lacking: Text) {
  claim only_cuts(old shares, shares)

  var fits = shares[at].granted, too_many = shares[at].planned, component = lacking
  while fits + 1 < too_many {
    // This keeps the proof quick.
    invariant shares[at].granted <= fits <= too_many <= shares[at].order.portions

    portions = (fits + too_many) / 2
    shares[at].set_planned(portions)
    if trials.bottleneck(to_plan(shares, at + 1), shares[at].order.day) is some(name) {
      too_many = portions
      component = name
    } else {
      fits = portions
    }
  }

  shares[at].cut(fits, component)
}

// Something that has run out may stay out for months, and trials for each of those days could take
// minutes. So if the share `at` got nothing more, later ones are cut by what the others leave over.
fn cut_ahead(trials: Trials, edit shares: [Share], at: Size) {
  claim if succeeds { only_cuts(old shares, shares) }

  short = copy shares[at]
  some(:too_late(component)) = short.cause else return
  if short.planned > short.granted or shares.size <= schedule.many_orders { return }
  if not schedule.takes_weeks(trials.situation.book.recipes[component]) { return }

  // A walk-in may be served by moving the work for a later booking, which only a trial would find.
  if shares[at..].any(share => share.granted > 0 and share.order.day > short.order.day) {
    if trials.orders_drafted > orders_drafted_per_second {
      cut_to_leftovers(trials, edit shares, at, component)
    }
  } else if short.order.day >= trials.situation.today + schedule.days_affected {
    cut_repeats(trials, edit shares, at, component)
  }
}

// Cuts the dessert's later shares, if what's left over lacks the component for even one portion.
fn cut_repeats(trials: Trials, edit shares: [Share], at: Size, component: Text) {
  claim if succeeds { only_cuts(old shares, shares) }

  Order { day, dessert, .. } = copy shares[at].order
  Situation { book, calendar, today, .. } = trials.situation
  left_over = Situation { ..trials.situation, tubs: trials.leftovers }
  plate = book.desserts[dessert].ingredients
  var scratch = Timing(book, calendar, today), tried = Set<List<Bool>>()
  for later in at + 1..shares.size {
    share = copy shares[later]
    if share.order.dessert != dessert or share.planned == share.granted { continue }
    one = Order { ..share.order, portions: 1 }
    if bottleneck(left_over, [one]) != component { continue }

    // Earlier work might be shifted to serve a booking soon after, or one with more of its plate to
    // be had from scratch. So those get a trial.
    from_scratch = plate.map(ingredient => scratch.can_have([ingredient], Span.on(one.day)))
    if share.granted < share.booked and (one.day <= day + 7 or not tried.has(from_scratch)) {
      var aside = copy trials
      if aside.bottleneck(to_plan(shares, at + 1) + [one], one.day) is none { continue }
      tried.add(from_scratch)
    }

    shares[later].cut(share.granted, component)
  }
}

// Serves the later shares in turn from what's left over, and cuts those that lack the component.
fn cut_to_leftovers(trials: Trials, edit shares: [Share], at: Size, component: Text) {
  claim if succeeds { only_cuts(old shares, shares) }

  var leftovers = copy trials.leftovers
  for later in at + 1..shares.size {
    edit share = shares[later]
    if share.planned == share.granted { continue }
    extra = Order { ..share.order, portions: share.planned - share.granted }
    tubs = leftovers.filter(tub => tub.use_by + schedule.days_affected >= extra.day)
    var alone = Trials(Situation { ..trials.situation, tubs })
    if alone.bottleneck([extra], extra.day) == component {
      var served = [Share(extra, 0, none)]
      cut_one(edit alone, edit served, 0, component)
      share.cut(share.granted + served[0].planned, component)
    }

    leftovers = alone.leftovers
  }
}
