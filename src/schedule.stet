// Decides what to thaw and make on each day. Everything is done as late as it can be, so that it's
// fresh, and so that a canceled table wastes little. Plan's guarantees don't depend on this module.
import ./book { Book, Ingredient, Recipe }
import ./bookings { Order, ordered }
import ./calendar { Calendar }
import ./fixed_work { FixedWork }
import ./job { Job, LearnedDates, Mix, carry_out, to_serve }
import ./plan { Plan }
import ./shelf { Lack }
import ./situation { Situation }
import ./span { Span }
import ./spare_work { without_spare_work }
import ./timing { Timing, last_day_to_thaw }
import ./tub { Paused, Tub }
import ./units { Day, Grams, Weight }

// There isn't enough of this component, and more would have had to be started before today.
pub data TooLate { name: Text }

// A recipe, and the span of its ingredients, which begins on the day to make it.
data Slot { name: Text, span: Span }

// The most batches that can be made in each slot that's short of an ingredient.
type Limits = Map<Slot, Int>

// A mix that needs an ingredient, and how much of it goes into each batch.
data Consumer { slot: Slot, batches: Int, per_batch: Grams }

data Need {
  wanted: Ingredient,
  span: Span,
  consumer: Consumer?,  // This is none if it's for service or a fixed mix, which can't move.
  ready_by: Day,  // When a new mix for it would be ready, which is early if slots are full.
  is_stranded: Bool = false,  // No mix will do for it, so it depends on the tubs on record.
}

// A draft couldn't supply this much of a component to this mix, or to service.
data Stuck { name: Text, short: Grams, consumer: Consumer? }

pub spec fn are_open(orders: [Order], calendar: Calendar) -> Bool {
  every order in orders { calendar.is_open(order.day) }
}

// What a search had found out by its last draft. With these, it would get there in one.
pub type Lessons {
  limits: Limits = Map(),
  causes: Map<Text, Text> = Map(),  // The ingredient that each limited recipe was short of.
  dates: LearnedDates = Map(),
  drafts: Int = 0,  // How many it took, even if it failed.
}

pub fn Lessons.new() -> Lessons { Lessons {} }

fn Lessons.before(self, day: Day) -> Lessons {
  limits = @limits.filter((slot, _) => slot.span.day < day)
  Lessons {
    causes: @causes.filter((name, _) => limits.any((slot, _) => slot.name == name)),
    limits,
    dates: @dates.filter(((_, span), _) => span.day < day),
  }
}

// Plans every one of the orders in full.
pub fn plan_all(
  situation: Situation,
  orders: [Order],
  fixed: FixedWork? = none,
  take lessons: Lessons = Lessons(),
) -> Plan {
  claim if succeeds { result.is_for(situation.book, situation.tubs) }
  claim if succeeds {
    every day: Day {
      every dessert: Text { result.served(day, dessert) == ordered(orders, day, dessert) }
    }
  }

  claim if succeeds and are_open(orders, situation.calendar) {
    every step in result.steps { situation.calendar.is_open(step.day) }
  }

  plan = search(situation, orders, fixed, edit lessons, is_hopeful: false)
  if not situation.calendar.is_ever_closed() { return plan }

  var afresh = Lessons()
  search(situation, orders, fixed, edit afresh, is_hopeful: true) catch TooLate(_) { plan }
}

// Returns the component that `plan_all` would be too late for, if any.
pub fn bottleneck(situation: Situation, orders: [Order]) -> Text? {
  var trials = Trials(situation)
  trials.bottleneck(orders, first_change: situation.today)
}

// Shortcuts are only taken with more orders than this, since they can change a plan a little.
pub const many_orders = 300

// The shortcuts take an order to have no bearing on work from more than this many days before it.
pub const days_affected = 14

pub fn takes_weeks(recipe: Recipe) -> Bool { recipe.rests > days_affected }

// Tries one set of orders after another. A search over months is redrafted for most of its weeks,
// so each starts from what the last one that succeeded had learned about the days they share.
pub type Trials {
  pub readonly situation: Situation,
  pub readonly lessons: Lessons = Lessons(),
  pub readonly leftovers: List<Tub>,
  pub readonly effort: Int = 0,  // The orders in all of the drafts.
}

pub fn Trials.new(situation: Situation) -> Trials {
  Trials { situation, leftovers: situation.tubs }
}

// The orders before `first_change` have to be those of the last trial that succeeded.
pub fn Trials.bottleneck(edit self, orders: [Order], first_change: Day) -> Text? {
  var lessons = if orders.size > many_orders {
    @lessons.before(first_change - days_affected)
  } else {
    Lessons()
  }

  plan = search(@situation, orders, none, edit lessons, is_hopeful: false) catch TooLate(late) {
    @effort += lessons.drafts * orders.size
    return late.name
  }

  @effort += lessons.drafts * orders.size
  @lessons = lessons
  @leftovers = plan.tubs.filter(tub => tub.grams > 0)
  none
}

// A draft works down from the desserts, so it decides about a recipe before it has looked at the
// ingredients. It hopes for the best, and is redone if that turns out wrong:
// - If an ingredient runs out on the day, that slot is limited to the batches that it would supply,
//   and the rest are made earlier. If it runs out again, the slot is closed, to keep this quick.
// - If it counted on leftovers that inherit too early a date, that date is learned.
// A slot is limited at most twice, and dates only get earlier, so this ends.
//
// Around a closure, a mix goes straight to the last day on which it can be made from scratch, where
// it takes nothing that's scarce. If the search `is_hopeful`, it first tries the later days, which
// the freezer might supply. That's slower, and can take a tub that something else depends on.
fn search(
  situation: Situation,
  orders: [Order],
  fixed: FixedWork?,
  edit lessons: Lessons,
  is_hopeful: Bool,
) -> Plan {
  claim if succeeds { result.is_for(situation.book, situation.tubs) }
  claim if succeeds {
    every day: Day {
      every dessert: Text { result.served(day, dessert) == ordered(orders, day, dessert) }
    }
  }

  claim if succeeds and are_open(orders, situation.calendar) {
    every step in result.steps { situation.calendar.is_open(step.day) }
  }

  Situation { book, calendar, tubs, today } = situation
  is_ever_closed = calendar.is_ever_closed()
  scratch = Timing(book, calendar, today)
  var draft = Draft { today, calendar, is_ever_closed, is_hopeful, scratch, fixed }
  draft.limits = lessons.limits
  draft.learned = lessons.dates
  var scarce = copy lessons.causes, long_shots = 0
  loop {
    lessons.drafts += 1
    jobs = draft.finish(book, tubs, orders) catch Stuck(stuck) {
      // If a recipe is stuck after it was moved, the cause is the ingredient that moved it.
      cause: Text = scarce.get(stuck.name) else stuck.name
      Consumer { slot, batches, per_batch } = stuck.consumer else fail TooLate { name: cause }
      if not is_hopeful and is_long_shot(tubs, book.recipes[stuck.name], slot, today) {
        long_shots += 1
      }

      if long_shots > 16 and orders.size > many_orders { fail TooLate { name: cause } }

      limit = if draft.limits.has(slot) { 0 } else { batches - batches_for(stuck.short, per_batch) }
      draft.limits[slot] = limit
      scarce[slot.name] = cause
      continue
    }

    known = copy draft.learned
    plan = carry_out(book, tubs, jobs, edit draft.learned) catch Lack(_) {
      if draft.learned == known {
        panic("a draft works if its tubs last as long as it counted on")
      }

      continue
    }

    lessons = Lessons { ..lessons, limits: draft.limits, causes: scarce, dates: known }
    return without_spare_work(book, tubs, jobs, plan)
  }
}

// If tubs that are still good have been used up, mixing earlier seldom helps. With months of orders
// it takes minutes to try every day, so a search gives up after some of those.
fn is_long_shot(tubs: [Tub], lacking: Recipe, slot: Slot, today: Day) -> Bool {
  takes_weeks(lacking)
    and slot.span.day >= today + days_affected
    and tubs.any(tub => tub.name == lacking.name and tub.use_by >= slot.span.through)
}

type Draft {
  today: Day,
  calendar: Calendar,
  is_ever_closed: Bool,
  is_hopeful: Bool,
  scratch: Timing,
  fixed: FixedWork?,
  limits: Limits = Map(),
  learned: LearnedDates = Map(),
  needs: Map<Text, List<Need>> = Map(),
  jobs: List<Job> = [],
}
  claim every job in @jobs { job is not :serve(_) }
  claim every job in @jobs { @calendar.is_open(job.day()) }

// Starts afresh, but for the limits and the learned dates.
fn Draft.finish(edit self, book: Book, tubs: [Tub], orders: [Order]) -> List<Job> {
  claim if succeeds {
    every day: Day {
      every dessert: Text {
        to_serve(result, day, dessert) == ordered(orders, day, dessert)
      }
    }
  }

  claim if succeeds and are_open(orders, @calendar) {
    every job in result { @calendar.is_open(job.day()) }
  }

  @needs.clear()
  @jobs.clear()
  for order in orders {
    for wanted in book.desserts[order.dessert].ingredients_for(order.portions) {
      @add_need(wanted, Span.on(order.day), none)
    }
  }

  // In this order, all that's needed of a recipe is known before it's rounded to batches.
  for recipe in reverse book.recipes.values() { @supply(recipe, tubs) }

  // The sort is stable, so each day's subrecipes stay ahead of the recipes that use them.
  (@jobs.reversed() + orders.map(order => Job.serve(order))).sorted_by(job => job.time())
}

fn Draft.add_need(edit self, wanted: Ingredient, span: Span, consumer: Consumer?) {
  is_stranded = @fixed is not none and consumer is none and not @scratch.can_have([wanted], span)
  need = Need { wanted, span, consumer, ready_by: span.day, is_stranded }
  @needs.get_or_insert(need.wanted.name, []).push(need)
}

// Passes whatever a closed or limited slot has no room for to the slot before it, and returns the
// needs in order. Only the mix moves, so the tubs that are there already needn't be ready any
// sooner.
//
// A closure can strand a need although earlier ones can be mixed, so the stranded ones come first.
// In a kitchen that never closes, the days' own order does that.
fn Draft.fit_to_slots(edit self, recipe: Recipe, needs: [Need]) -> List<Need> {
  var room = Map<Slot, Weight>(), fitted = List<Need>()
  for need in reverse needs.sorted_by(each => each.span.day) {
    if need.is_stranded {
      fitted.push(need)
      continue
    }

    var rest = copy need
    if @is_ever_closed and not @is_hopeful and @scratch.mix_day(recipe, need.span) is some(day) {
      rest.ready_by = day + recipe.rests
    }

    while rest.wanted.grams > 0 {
      slot = @slot(recipe, rest.ready_by - recipe.rests, need.span)
      if @is_ever_closed and not @is_in_time(recipe, slot.span.day, need.span) {
        fitted.push(Need { ..rest, ready_by: need.span.day, is_stranded: true })
        break
      }

      var grams = rest.wanted.grams
      if not @calendar.is_open(slot.span.day) or @is_fixed(slot) {
        grams = 0
      } else if @limits.get(slot) is some(batches) {
        edit left = room.get_or_insert(slot, recipe.batch * batches)
        grams = min(grams, left)
        left -= grams
      }

      if grams > 0 {
        fitted.push(Need { ..rest, wanted: Ingredient { ..rest.wanted, grams } })
      }

      rest.wanted.grams -= grams
      rest.ready_by -= 1
    }
  }

  fitted.reversed().sorted_by(need => (not need.is_stranded, need.ready_by, need.span.day))
}

// A closure can stop an inheriting mix from lasting for one use, and leave it good for another. So
// each has its own limit. In a kitchen that never closes, they share one.
fn Draft.slot(self, recipe: Recipe, day: Day, span: Span) -> Slot {
  Slot {
    name: recipe.name,
    span: if @is_ever_closed { span.for_ingredients(recipe, day) } else { Span.on(day) },
  }
}

fn Draft.is_fixed(self, slot: Slot) -> Bool {
  @fixed is some(fixed) and fixed.mixes.get(slot.name) is some(mixes) and mixes.has(slot.span.day)
}

// Says whether `day` is still to come, and a mix from then would last for this use.
fn Draft.is_in_time(self, recipe: Recipe, day: Day, span: Span) -> Bool {
  day >= @today and span.through < day + recipe.keeps
}

// Meets the needs for one recipe, in order, from the fridge, the freezer and, failing those, a new
// mix.
fn Draft.supply(edit self, recipe: Recipe, tubs: [Tub]) {
  all_needs = @fit_to_slots(recipe, @needs.swap_remove(recipe.name) else return)
  var stock = tubs.filter(tub => tub.name == recipe.name)
  @do_fixed_work(recipe, tubs, edit stock)
  for needs in all_needs.chunks_by(need => (need.is_stranded, need.ready_by)) {
    // Months of orders would otherwise leave hundreds of spent tubs to look through.
    if not needs[0].is_stranded {
      stock.retain(tub => tub.grams > 0 and tub.use_by >= needs[0].ready_by)
    }

    for thaw in @thaw_what_helps(edit stock, needs, recipe.batch) {
      @jobs.push(:thaw(position(tubs, thaw.frozen), thaw.day))
    }

    gap = shortfall(stock, needs, recipe.batch)
    if gap.batches > 0 { stock.push(@mix(recipe, gap)) }
    for need in needs { _ = shelf.draw(edit stock, need.wanted, need.span) }
  }
}

fn position(tubs: [Tub], frozen: Tub) -> Size {
  tubs.find_where(tub => tub.number == frozen.number)
    else panic("only the kitchen's own tubs are frozen")
}

fn Draft.do_fixed_work(edit self, recipe: Recipe, tubs: [Tub], edit stock: List<Tub>) {
  fixed = @fixed else return
  thaws = stock.filter_map(tub => (tub, try fixed.thaws.get(tub.number)))
  mixes = fixed.mixes.get(recipe.name) else Map()

  for (frozen, day) in reverse thaws.sorted_by(thaw => thaw.0.use_by) {
    if not @calendar.is_open(day) { panic("work is only fixed for open days") }
    stock[position(stock, frozen)].thaw(day)
    @jobs.push(:thaw(position(tubs, frozen), day))
  }

  for _, mix in mixes {
    if not @calendar.is_open(mix.span.day) { panic("work is only fixed for open days") }
    stock.push(@add_mix(recipe, mix.batches, mix.span, none))
  }
}

// Of the needs that are short, `need` has to last the longest, and `short` is what it lacks.
data Shortfall { batches: Int, need: Need, short: Grams }

// Works out what would have to be made to meet the needs that would share a mix.
fn shortfall(stock: [Tub], needs: [Need], batch: Grams) -> Shortfall {
  var left = copy stock, missing: Weight = 0, longest = 0, its_short: Grams = 0
  for at, need in needs {
    (_, short) = shelf.draw(edit left, need.wanted, need.span)
    if short > 0 and (missing == 0 or need.span.through > needs[longest].span.through) {
      longest = at
      its_short = short
    }

    missing += short
  }

  Shortfall { batches: batches_for(missing, batch), need: needs[longest], short: its_short }
}

data Thaw { at: Size, day: Day, frozen: Tub }

// Thaws every tub for the first of the needs that it could be ready for, and then puts back, newest
// first, each that doesn't save a batch. A frozen tub can't be divided, so it's thawed whole.
fn Draft.thaw_what_helps(self, edit stock: [Tub], needs: [Need], batch: Grams) -> List<Thaw> {
  claim every thaw in result { @calendar.is_open(thaw.day) }

  if stock.all(tub => tub.state is not :frozen(_)) or shortfall(stock, needs, batch).batches == 0 {
    return []
  }

  var possible = List<Thaw>()
  for at, edit tub in stock {
    :frozen(paused) = tub.state else continue
    day = @day_to_try_thawing(paused, needs) else continue
    possible.push(Thaw { at, day, frozen: tub })
    tub.thaw(day)
  }

  fewest = shortfall(stock, needs, batch).batches
  var helpful = List<Thaw>()
  for thaw in reverse possible.sorted_by(each => each.frozen.use_by) {
    stock[thaw.at] = thaw.frozen
    if shortfall(stock, needs, batch).batches > fewest {
      stock[thaw.at].thaw(thaw.day)
      helpful.push(thaw)
    }
  }

  helpful
}

// Returns the day to take a tub out for the first need whose day its own life would reach. Unlike
// `Reach.thaw_day`, this ignores how long the need has to last, and any freezer or inherited date,
// since a tub that's no use is put back. A stricter test would sometimes pick a later need's day.
fn Draft.day_to_try_thawing(self, paused: Paused, needs: [Need]) -> Day? {
  claim if result is some(day) { day >= @today and @calendar.is_open(day) }

  for need in needs {
    day = last_day_to_thaw(@calendar, paused, need.span)
    if day >= @today and need.span.day <= day + paused.wait + paused.life { return day }
  }

  none
}

// Schedules the batches to be ready just in time, and returns the tub that they should fill.
fn Draft.mix(edit self, recipe: Recipe, gap: Shortfall) -> Tub {
  Shortfall { batches, need, short } = gap
  day = need.ready_by - recipe.rests
  if need.is_stranded or not @calendar.is_open(day) or not @is_in_time(recipe, day, need.span) {
    fail Stuck { name: recipe.name, short, consumer: need.consumer }
  }

  @add_mix(recipe, batches, need.span.for_ingredients(recipe, day), @slot(recipe, day, need.span))
}

// `span` is that of its ingredients. A fixed mix has no slot.
fn Draft.add_mix(edit self, recipe: Recipe, batches: Int, span: Span, slot: Slot?) -> Tub {
  proved require @calendar.is_open(span.day)

  grams = units.scale(recipe.batch, batches)
  var made = Tub(tub.unnumbered, recipe, grams, span.day, [])
  if @learned.get((recipe.name, span)) is some(use_by) { made.inherit(use_by) }

  for at, wanted in recipe.ingredients_for(grams) {
    per_batch = recipe.ingredients[at].grams
    @add_need(wanted, span, slot.map(its_slot => Consumer { slot: its_slot, batches, per_batch }))
  }

  @jobs.push(:make(Mix { name: recipe.name, batches, span, counted_on: made.use_by }))
  made
}

pub fn batches_for(needed: Weight, batch: Grams) -> Int {
  require needed >= 0 and batch > 0

  // That's enough, and one fewer wouldn't be.
  claim (result - 1) * batch.units < needed.units <= result * batch.units

  needed.units.ceil_div(batch.units)
}
