// Something that rests for months brings months of orders into the plan, and a full trial for each
// of them can take minutes. These four shortcuts save that time. They can misplace or overstate a
// far-off shortage of the usual trade, so each applies only to more than `many_orders`:
// 1. Every trial starts from what the last one learned about earlier weeks
//    (`lessons_to_start_from`).
// 2. A search stops mixing ever earlier for a long rest that has been used up (`gives_up`).
// 3. Once a long rest has run out, and trials for the later shares would take seconds, `cut_ahead`
//    judges them by the leftovers. If no later booking has been granted, that's by `cut_repeats`.
// 4. If one has, it's by `cut_to_leftovers`.
import ./book { Recipe }
import ./bookings { Order }
import ./cutting { cut_one }
import ./draft { Draft }
import ./lessons { Lessons, Slot }
import ./schedule { bottleneck }
import ./share { Share, only_cuts, to_plan }
import ./situation { Situation }
import ./span { Span }
import ./timing { Timing }
import ./trials { Trials }
import ./units { Day }

const many_orders = 300

// An order is taken to have no bearing on work from more than this many days before it.
const days_affected = 14

// A search gives up once it has had more long shots than this.
const most_long_shots = 16

// A booking always gets a trial if it's within this many days of a shortage.
const days_always_tried = 7

// Time is counted in the orders that the trials draft, so that a list is always the same.
const orders_drafted_per_second = 500_000

// `cut_ahead` does nothing unless trials for the later shares look like taking longer than this.
const seconds_worth_saving = 3

// `cut_to_leftovers` can cost a walk-in, so it also waits until the trials have taken this long.
const seconds_before_leftovers = 1

fn has_long_rest(recipe: Recipe) -> Bool { recipe.rests > days_affected }

fn is_far_off(day: Day, today: Day) -> Bool { day >= today + days_affected }

// A search over months is redrafted for most of its weeks, unless it starts from the `last` trial's
// lessons about the days that they share.
pub fn lessons_to_start_from(last: Lessons, order_count: Int, first_change: Day) -> Lessons {
  if order_count > many_orders { last.before(first_change - days_affected) } else { Lessons {} }
}

// If tubs of what's `lacking` are still good but have been used up, mixing earlier seldom helps.
pub fn is_long_shot(draft: Draft, lacking: Str, slot: Slot) -> Bool {
  Situation { book, tubs, today, .. } = draft.situation
  draft.approach is :cautious
    and has_long_rest(book.recipes[lacking])
    and is_far_off(slot.span.day, today)
    and tubs.any(tub => tub.name == lacking and tub.use_by >= slot.span.through)
}

pub fn gives_up(long_shots: Int, order_count: Int) -> Bool {
  order_count > many_orders and long_shots > most_long_shots
}

// May cut the shares after `at`, which has just been cut at a cost of `orders_drafted`.
pub fn cut_ahead(trials: Trials, edit shares: [Share], at: Size, orders_drafted: Int) {
  claim if succeeds { only_cuts(old shares, shares) }

  is_slow = orders_drafted * (shares.size - at) > seconds_worth_saving * orders_drafted_per_second
  if shares.size <= many_orders or not is_slow { return }

  Situation { book, today, .. } = trials.situation
  short = copy shares[at]
  some(:too_late(component)) = short.cause else return
  has_run_out = short.planned == short.granted
  if not has_run_out or not has_long_rest(book.recipes[component]) { return }

  // A walk-in may be served by moving the work for a later booking, which only a trial would find.
  if shares[at..].any(share => share.granted > 0 and share.order.day > short.order.day) {
    if trials.orders_drafted > seconds_before_leftovers * orders_drafted_per_second {
      cut_to_leftovers(trials, edit shares, at, component)
    }
  } else if is_far_off(short.order.day, today) {
    cut_repeats(trials, edit shares, at, component)
  }
}

// Cuts the dessert's later shares, if what's left over lacks the component for even one portion.
fn cut_repeats(trials: Trials, edit shares: [Share], at: Size, component: Text) {
  claim if succeeds { only_cuts(old shares, shares) }

  Order { day, dessert, .. } = copy shares[at].order
  Situation { book, calendar, today, .. } = trials.situation
  left_over = Situation { ..trials.situation, tubs: trials.leftovers }
  plate = book.desserts[dessert].ingredients
  var scratch = Timing(book, calendar, today), tried = Set<List<Bool>>()
  for later in at + 1..shares.size {
    share = copy shares[later]
    if share.order.dessert != dessert or share.planned == share.granted { continue }
    one = Order { ..share.order, portions: 1 }
    if bottleneck(left_over, [one]) != component { continue }

    // Earlier work might be shifted to serve a booking soon after, or one with more of its plate to
    // be had from scratch. So those get a trial.
    from_scratch = plate.map(ingredient => scratch.can_have([ingredient], Span.on(one.day)))
    is_soon = one.day <= day + days_always_tried
    if share.granted < share.booked and (is_soon or not tried.has(from_scratch)) {
      var aside = copy trials
      if aside.bottleneck(to_plan(shares, at + 1) + [one], one.day) is none { continue }
      tried.add(from_scratch)
    }

    shares[later].cut(share.granted, component)
  }
}

// Serves the later shares in turn from what's left over, and cuts those that lack the component.
fn cut_to_leftovers(trials: Trials, edit shares: [Share], at: Size, component: Text) {
  claim if succeeds { only_cuts(old shares, shares) }

  var leftovers = copy trials.leftovers
  for later in at + 1..shares.size {
    edit share = shares[later]
    if share.planned == share.granted { continue }
    extra = Order { ..share.order, portions: share.planned - share.granted }
    tubs = leftovers.filter(tub => tub.use_by + days_affected >= extra.day)
    var alone = Trials(Situation { ..trials.situation, tubs })
    if alone.bottleneck([extra], extra.day) == component {
      var served = [Share(extra, 0, none)]
      cut_one(edit alone, edit served, 0, component)
      share.cut(share.granted + served[0].planned, component)
    }

    leftovers = alone.leftovers
  }
}
