// Decides what to thaw and make on each day. Everything is done as late as it can be, so that it's
// fresh, and so that a canceled table wastes little. Plan's guarantees don't depend on this module.
import ./book { Recipe }
import ./bookings { Order, ordered }
import ./calendar { are_open }
import ./draft { Consumer, Draft, Limits, Slot, Stuck }
import ./fixed_work { FixedWork }
import ./job { LearnedDates, carry_out }
import ./plan { Plan }
import ./shelf { Lack }
import ./situation { Situation }
import ./spare_work { without_spare_work }
import ./tub { Tub }
import ./units { Day, batches_for }

// There isn't enough of this component, and more would have had to be started before today.
pub data TooLate { name: Text }

// What a search had found out by its last draft. With these, it would get there in one.
pub type Lessons {
  limits: Limits = Map(),
  causes: Map<Text, Text> = Map(),  // The ingredient that each limited recipe was short of.
  dates: LearnedDates = Map(),
  drafts: Int = 0,  // How many it took, even if it failed.
}

pub fn Lessons.new() -> Lessons { Lessons {} }

fn Lessons.before(self, day: Day) -> Lessons {
  limits = @limits.filter((slot, _) => slot.span.day < day)
  Lessons {
    causes: @causes.filter((name, _) => limits.any((slot, _) => slot.name == name)),
    limits,
    dates: @dates.filter(((_, span), _) => span.day < day),
  }
}

// Plans every one of the orders in full.
pub fn plan_all(
  situation: Situation,
  orders: [Order],
  fixed: FixedWork? = none,
  take lessons: Lessons = Lessons(),
) -> Plan {
  claim if succeeds { result.is_for(situation.book, situation.tubs) }
  claim if succeeds {
    every day: Day {
      every dessert: Text { result.served(day, dessert) == ordered(orders, day, dessert) }
    }
  }

  claim if succeeds and are_open(orders, situation.calendar) {
    every step in result.steps { situation.calendar.is_open(step.day) }
  }

  plan = search(situation, orders, fixed, edit lessons, is_hopeful: false)
  if not situation.calendar.is_ever_closed() { return plan }

  var afresh = Lessons()
  search(situation, orders, fixed, edit afresh, is_hopeful: true) catch TooLate(_) { plan }
}

// Returns the component that `plan_all` would be too late for, if any.
pub fn bottleneck(situation: Situation, orders: [Order]) -> Text? {
  var trials = Trials(situation)
  trials.bottleneck(orders, first_change: situation.today)
}

// Shortcuts are only taken with more orders than this, since they can change a plan a little.
pub const many_orders = 300

// The shortcuts take an order to have no bearing on work from more than this many days before it.
pub const days_affected = 14

pub fn takes_weeks(recipe: Recipe) -> Bool { recipe.rests > days_affected }

// Tries one set of orders after another. A search over months is redrafted for most of its weeks,
// so each starts from what the last one that succeeded had learned about the days they share.
pub type Trials {
  pub readonly situation: Situation,
  pub readonly lessons: Lessons = Lessons(),
  pub readonly leftovers: List<Tub>,
  pub readonly effort: Int = 0,  // The orders in all of the drafts.
}

pub fn Trials.new(situation: Situation) -> Trials {
  Trials { situation, leftovers: situation.tubs }
}

// The orders before `first_change` have to be those of the last trial that succeeded.
pub fn Trials.bottleneck(edit self, orders: [Order], first_change: Day) -> Text? {
  var lessons = if orders.size > many_orders {
    @lessons.before(first_change - days_affected)
  } else {
    Lessons()
  }

  plan = search(@situation, orders, none, edit lessons, is_hopeful: false) catch TooLate(late) {
    @effort += lessons.drafts * orders.size
    return late.name
  }

  @effort += lessons.drafts * orders.size
  @lessons = lessons
  @leftovers = plan.tubs.filter(tub => tub.grams > 0)
  none
}

// A draft works down from the desserts, so it decides about a recipe before it has looked at the
// ingredients. It hopes for the best, and is redone if that turns out wrong:
// - If an ingredient runs out on the day, that slot is limited to the batches that it would supply,
//   and the rest are made earlier. If it runs out again, the slot is closed, to keep this quick.
// - If it counted on leftovers that inherit too early a date, that date is learned.
// A slot is limited at most twice, and dates only get earlier, so this ends.
//
// Around a closure, a mix goes straight to the last day on which it can be made from scratch, where
// it takes nothing that's scarce. If the search `is_hopeful`, it first tries the later days, which
// the freezer might supply. That's slower, and can take a tub that something else depends on.
fn search(
  situation: Situation,
  orders: [Order],
  fixed: FixedWork?,
  edit lessons: Lessons,
  is_hopeful: Bool,
) -> Plan {
  claim if succeeds { result.is_for(situation.book, situation.tubs) }
  claim if succeeds {
    every day: Day {
      every dessert: Text { result.served(day, dessert) == ordered(orders, day, dessert) }
    }
  }

  claim if succeeds and are_open(orders, situation.calendar) {
    every step in result.steps { situation.calendar.is_open(step.day) }
  }

  Situation { book, tubs, today, .. } = situation
  var draft = Draft(situation, fixed, is_hopeful)
  draft.limits = lessons.limits
  draft.learned = lessons.dates
  var scarce = copy lessons.causes, long_shots = 0
  loop {
    lessons.drafts += 1
    jobs = draft.finish(book, tubs, orders) catch Stuck(stuck) {
      // If a recipe is stuck after it was moved, the cause is the ingredient that moved it.
      cause: Text = scarce.get(stuck.name) else stuck.name
      Consumer { slot, batches, per_batch } = stuck.consumer else fail TooLate { name: cause }
      if not is_hopeful and is_long_shot(tubs, book.recipes[stuck.name], slot, today) {
        long_shots += 1
      }

      if long_shots > 16 and orders.size > many_orders { fail TooLate { name: cause } }

      limit = if draft.limits.has(slot) { 0 } else { batches - batches_for(stuck.short, per_batch) }
      draft.limits[slot] = limit
      scarce[slot.name] = cause
      continue
    }

    known = copy draft.learned
    plan = carry_out(book, tubs, jobs, edit draft.learned) catch Lack(_) {
      if draft.learned == known {
        panic("a draft works if its tubs last as long as it counted on")
      }

      continue
    }

    lessons = Lessons { ..lessons, limits: draft.limits, causes: scarce, dates: known }
    return without_spare_work(book, tubs, jobs, plan)
  }
}

// If tubs that are still good have been used up, mixing earlier seldom helps. With months of orders
// it takes minutes to try every day, so a search gives up after some of those.
fn is_long_shot(tubs: [Tub], lacking: Recipe, slot: Slot, today: Day) -> Bool {
  takes_weeks(lacking)
    and slot.span.day >= today + days_affected
    and tubs.any(tub => tub.name == lacking.name and tub.use_by >= slot.span.through)
}
