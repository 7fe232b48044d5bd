// An order's place in the plan. Each stage of planning works on one list of these, which is by day
// and then in the menu's order.
import ./bookings { Order, ordered }
import ./calendar { Calendar }
import ./plan { Plan }
import ./situation { Situation }
import ./units { Day }

pub type Cause = too_late(component: Text) | off_the_menu

// `order` has all the portions that are expected, of which some are `booked`.
pub type Share {
  pub readonly order: Order,
  pub readonly booked: Int,
  pub readonly planned: Int,
  pub readonly granted: Int = 0,      // This many of the planned portions can no longer be cut.
  pub readonly cause: Cause? = none,  // Once it has one, it gets no more portions.
}
  claim @booked >= 0 and 0 <= @granted <= @planned <= @order.portions

pub fn Share.new(order: Order, booked: Int, cause: Cause?) -> Share {
  proved require booked >= 0 and order.portions >= 0

  Share { order, booked, planned: if cause is none { order.portions } else { 0 }, cause }
}

// What's planned of a share goes to its booked guests first.
pub type Guests = booked | walk_ins

pub fn Share.wanted_by(self, guests: Guests) -> Int {
  match guests {
    :booked => @booked
    :walk_ins => @order.portions - @booked
  }
}

pub fn Share.planned_for(self, guests: Guests) -> Int {
  match guests {
    :booked => min(@planned, @booked)
    :walk_ins => max(@planned - @booked, 0)
  }
}

// Returns the component that's lacking, if the next portion would be for these guests.
pub fn Share.lacking_for(self, guests: Guests) -> Str? {
  some(:too_late(component)) = @cause else return none
  is_next = match guests {
    :booked => @planned < @booked
    :walk_ins => @booked <= @planned < @order.portions
  }

  if is_next { component } else { none }
}

pub fn Share.set_planned(edit self, portions: Int) {
  proved require @granted <= portions <= @order.portions

  @planned = portions
}

// Settles the share at these portions, for lack of the component.
pub fn Share.cut(edit self, portions: Int, lacking: Str) {
  proved require @granted <= portions <= @order.portions

  @planned = portions
  @cause = :too_late(lacking)
}

// Puts what's planned so far beyond cutting, and asks for the rest unless it's already short.
pub fn Share.grant(edit self) {
  @granted = @planned
  if @cause is none { @planned = @order.portions }
}

// Returns the share with other portions. If it's newly short, it has this `cause`.
pub fn Share.replanned(self, portions: Int, cause: Cause?) -> Share {
  proved require 0 <= portions <= @order.portions

  its_cause = if portions < @order.portions { @cause else cause } else { none }
  Share { ..self, planned: portions, granted: 0, cause: its_cause }
}

// Returns what's planned of the first `count` shares, and what was granted of the others.
pub fn to_plan(shares: [Share], count: Int) -> List<Order> {
  claim every order in result {
    any share in shares { share.order.day == order.day }
  }

  claim if count == shares.size {
    every day: Day {
      every dessert: Text {
        ordered(result, day, dessert) == placed(shares, day, dessert)
      }
    }
  }

  var orders = List<Order>()
  for at, share in shares {
    invariant if count == shares.size {
      every day: Day {
        every dessert: Text {
          ordered(orders, day, dessert) == placed(shares[..at], day, dessert)
        }
      }
    }

    portions = if at < count { share.planned } else { share.granted }
    if portions > 0 { orders.push(Order { ..share.order, portions }) }
  }

  orders
}

pub spec fn wanted(shares: [Share], day: Day, dessert: Text) -> Int {
  shares.sum(share => share.order.portions_of(day, dessert))
}

pub spec fn placed(shares: [Share], day: Day, dessert: Text) -> Int {
  shares.sum(share => if share.order.day == day and share.order.dessert == dessert {
    share.planned
  } else {
    0
  })
}

pub spec fn have_same_orders(shares: [Share], others: [Share]) -> Bool {
  shares.size == others.size and every at, share in shares { share.order == others[at].order }
}

pub proof fn want_the_same(shares: [Share], others: [Share]) {
  require have_same_orders(shares, others)
  claim every day: Day {
    every dessert: Text { wanted(shares, day, dessert) == wanted(others, day, dessert) }
  }
}

pub spec fn are_on_open_days(shares: [Share], calendar: Calendar) -> Bool {
  every share in shares { calendar.is_open(share.order.day) }
}

pub spec fn only_cuts(before: [Share], after: [Share]) -> Bool {
  have_same_orders(after, before)
    and every at, share in before { after[at].granted == share.granted }
}

// The plan starts from the situation, keeps to its open days, and serves just what the shares have.
pub spec fn serves(plan: Plan, shares: [Share], situation: Situation) -> Bool {
  plan.is_for(situation.book, situation.tubs)
    and are_on_open_days(shares, situation.calendar)
    and (every step in plan.steps { situation.calendar.is_open(step.day) })
    and every day: Day {
      every dessert: Text { plan.served(day, dessert) == placed(shares, day, dessert) }
    }
}
