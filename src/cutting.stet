// Cuts the shares down to what the rules of thumb can make, the booked portions first.
import ./plan { Plan }
import ./schedule { TooLate }
import ./share { Share, are_on_open_days, have_same_orders, only_cuts, serves, to_plan }
import ./shortcuts
import ./situation { Situation }
import ./trials { Trials }

// Plans as much of the shares as the rules of thumb can fit in.
pub fn plan_what_fits(situation: Situation, edit shares: [Share]) -> Plan {
  proved require are_on_open_days(shares, situation.calendar)
    and every share in shares { share.granted == 0 }
  claim if succeeds { serves(result, shares, situation) }
  claim if succeeds { have_same_orders(shares, old shares) }

  var trials = Trials(situation)
  if trials.bottleneck(to_plan(shares, shares.size), situation.today) is not none {
    if shares.any(share => share.booked < share.planned) {
      grant_bookings(edit trials, edit shares)
    }

    cut_to_fit(edit trials, edit shares)
  }

  orders = to_plan(shares, shares.size)
  schedule.plan_all(situation, orders, none, trials.lessons) catch TooLate(_) {
    panic("these are the orders of the last trial that succeeded")
  }
}

// Plans the bookings as if there were no other trade, which can then have only what's left.
fn grant_bookings(edit trials: Trials, edit shares: [Share]) {
  proved require every share in shares { share.granted == 0 }
  claim if succeeds { have_same_orders(shares, old shares) }

  for edit share in shares { share.set_planned(min(share.planned, share.booked)) }
  cut_to_fit(edit trials, edit shares)
  for edit share in shares { share.grant() }
}

// Cuts the planned portions until they can all be made. Earlier shares have first call.
fn cut_to_fit(edit trials: Trials, edit shares: [Share]) {
  claim if succeeds { have_same_orders(shares, old shares) }

  // Nothing that was granted is taken back.
  claim if succeeds {
    every at, before in old shares { shares[at].planned >= before.granted }
  }

  // The first `settled` shares are known to fit together, and beside what the others were granted.
  // All the rest are tried at once, and failing that, in strides that grow until they go too far.
  var settled = 0, stride: Int? = none, drafted_at_last_cut = trials.orders_drafted
  while settled < shares.size {
    if shares[settled].planned == shares[settled].granted {
      settled += 1
      continue
    }

    count = min(settled + (stride else shares.size), shares.size)
    component = trials.bottleneck(to_plan(shares, count), shares[settled].order.day) else {
      stride = 2 * (count - settled)
      settled = count
      continue
    }

    if count > settled + 1 {
      stride = if stride is none { 1 } else { (count - settled) / 2 }
      continue
    }

    cut_one(edit trials, edit shares, settled, component)
    shortcuts.cut_ahead(trials, edit shares, settled, trials.orders_drafted - drafted_at_last_cut)
    drafted_at_last_cut = trials.orders_drafted
    settled += 1
    stride = none
  }
}

// Cuts one share, which is too much for the `lacking` component, to what fits. That's found by
// bisection.
pub fn cut_one(edit trials: Trials, edit shares: [Share], at: Size, lacking: Text) {
  claim only_cuts(old shares, shares)

  var fits = shares[at].granted, too_many = shares[at].planned, component = lacking
  while fits + 1 < too_many {
    // This keeps the proof quick.
    invariant shares[at].granted <= fits <= too_many <= shares[at].order.portions

    portions = (fits + too_many) / 2
    shares[at].set_planned(portions)
    if trials.bottleneck(to_plan(shares, at + 1), shares[at].order.day) is some(name) {
      too_many = portions
      component = name
    } else {
      fits = portions
    }
  }

  shares[at].cut(fits, component)
}
