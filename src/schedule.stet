// Decides what to thaw and make on each day. Everything is done as late as it can be, so that it's
// fresh, and so that a canceled table wastes little. Plan's guarantees don't depend on this module.
import ./bookings { Order, ordered }
import ./calendar { are_open }
import ./draft { Consumer, Draft, Stuck }
import ./fixed_work { FixedWork }
import ./job { carry_out }
import ./lessons { Lessons }
import ./plan { Plan }
import ./shelf { Lack }
import ./shortcuts
import ./situation { Situation }
import ./spare_work { without_spare_work }
import ./units { Day, batches_for }

// There isn't enough of this component, and more would have had to be started before today.
pub data TooLate { name: Text }

// Plans every one of the orders in full.
pub fn plan_all(
  situation: Situation,
  orders: [Order],
  fixed: FixedWork? = none,
  take lessons: Lessons = Lessons {},
) -> Plan {
  claim if succeeds { result.is_for(situation.book, situation.tubs) }
  claim if succeeds {
    every day: Day {
      every dessert: Text { result.served(day, dessert) == ordered(orders, day, dessert) }
    }
  }

  claim if succeeds and are_open(orders, situation.calendar) {
    every step in result.steps { situation.calendar.is_open(step.day) }
  }

  var cautious = Draft(situation, :cautious, lessons, fixed)
  plan = search(edit cautious, orders)
  if not situation.calendar.is_ever_closed() { return plan }

  var hopeful = Draft(situation, :hopeful, Lessons {}, fixed)
  search(edit hopeful, orders) catch TooLate(_) { plan }
}

// Returns the component that `plan_all` would be too late for, if any.
pub fn bottleneck(situation: Situation, orders: [Order]) -> Text? {
  var draft = Draft(situation, :cautious, Lessons {})
  _ = search(edit draft, orders) catch TooLate(late) { return late.name }
  none
}

// A draft works down from the desserts, so it decides about a recipe before it has looked at the
// ingredients. It hopes for the best, and is redone if that turns out wrong:
// - If an ingredient runs out on the day, that slot is limited to the batches that it would supply,
//   and the rest are made earlier.
// - If it counted on leftovers that inherit too early a date, that date is learned.
// A slot is limited at most twice, and dates only get earlier, so this ends.
pub fn search(edit draft: Draft, orders: [Order]) -> Plan {
  spec situation = (old draft).situation
  claim if succeeds { result.is_for(situation.book, situation.tubs) }
  claim if succeeds {
    every day: Day {
      every dessert: Text { result.served(day, dessert) == ordered(orders, day, dessert) }
    }
  }

  claim if succeeds and are_open(orders, situation.calendar) {
    every step in result.steps { situation.calendar.is_open(step.day) }
  }

  Situation { book, tubs, .. } = draft.situation
  var long_shots = 0
  loop {
    jobs = draft.finish(orders) catch Stuck(stuck) {
      lacking = draft.lessons.to_blame(stuck.name)
      Consumer { slot, batches, per_batch } = stuck.consumer else fail TooLate { name: lacking }
      if shortcuts.is_long_shot(draft, stuck.name, slot) { long_shots += 1 }
      if shortcuts.gives_up(long_shots, orders.size) { fail TooLate { name: lacking } }
      draft.lessons.limit(slot, batches - batches_for(stuck.short, per_batch), lacking)
      continue
    }

    var dates = copy draft.lessons.inherited_dates
    plan = carry_out(book, tubs, jobs, edit dates) catch Lack(_) {
      if dates == draft.lessons.inherited_dates {
        panic("a draft works if its tubs last as long as it counted on")
      }

      draft.lessons.inherited_dates = dates
      continue
    }

    return without_spare_work(book, tubs, jobs, plan)
  }
}
