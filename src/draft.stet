// Works down from the desserts to the jobs that would serve them, one recipe at a time.
import ./book { Ingredient, Recipe }
import ./bookings { Order, ordered }
import ./calendar { are_open }
import ./fixed_work { FixedWork }
import ./job { Job, Mix, to_serve }
import ./lessons { Lessons, Slot }
import ./shelf
import ./situation { Situation }
import ./span { Span }
import ./timing { Timing, last_day_to_thaw }
import ./tub { Paused, Tub }
import ./units { Day, Grams, Weight, batches_for }

// A mix that needs an ingredient, and how much of it goes into each batch.
pub data Consumer { slot: Slot, batches: Int, per_batch: Grams }

data Need {
  wanted: Ingredient,
  span: Span,
  consumer: Consumer?,  // This is none if it's for service or a fixed mix, which can't move.
  ready_by: Day,  // When a new mix for it would be ready, which is early if slots are full.
  is_stranded: Bool = false,  // No mix will do for it, so it depends on the tubs on record.
}

// A draft couldn't supply this much of a component to this mix, or to service.
pub data Stuck { name: Text, short: Grams, consumer: Consumer? }

// Around a closure, a cautious draft puts a mix straight on the last day on which it can be made
// from scratch, where it takes nothing that's scarce. A hopeful one first tries the later days,
// which the freezer might supply. That's slower, and can take a tub that something else depends on.
pub type Approach = cautious | hopeful

pub type Draft {
  pub readonly situation: Situation,
  pub readonly approach: Approach,
  pub lessons: Lessons,
  pub readonly attempts: Int = 0,  // How many times it has been started.
  fixed: FixedWork?,
  is_ever_closed: Bool,
  scratch: Timing,
  needs: Map<Text, List<Need>> = Map(),
  jobs: List<Job> = [],
}
  claim every job in @jobs { job is not :serve(_) }
  claim every job in @jobs { @situation.calendar.is_open(job.day()) }

pub fn Draft.new(
  situation: Situation,
  approach: Approach,
  take lessons: Lessons,
  fixed: FixedWork? = none,
) -> Draft {
  Situation { book, calendar, today, .. } = situation
  scratch = Timing(book, calendar, today)
  Draft { situation, approach, lessons, fixed, is_ever_closed: calendar.is_ever_closed(), scratch }
}

// Starts afresh, but for the lessons.
pub fn Draft.finish(edit self, orders: [Order]) -> List<Job> {
  claim if succeeds {
    every day: Day {
      every dessert: Text {
        to_serve(result, day, dessert) == ordered(orders, day, dessert)
      }
    }
  }

  claim if succeeds and are_open(orders, @situation.calendar) {
    every job in result { @situation.calendar.is_open(job.day()) }
  }

  Situation { book, tubs, .. } = @situation
  @attempts += 1
  @needs.clear()
  @jobs.clear()
  for order in orders {
    for wanted in book.desserts[order.dessert].ingredients_for(order.portions) {
      @add_need(wanted, Span.on(order.day), none)
    }
  }

  // In this order, all that's needed of a recipe is known before it's rounded to batches.
  for recipe in reverse book.recipes.values() { @supply(recipe, tubs) }

  // The sort is stable, so each day's subrecipes stay ahead of the recipes that use them.
  (@jobs.reversed() + orders.map(order => Job.serve(order))).sorted_by(job => job.time())
}

fn Draft.add_need(edit self, wanted: Ingredient, span: Span, consumer: Consumer?) {
  is_stranded = @fixed is not none and consumer is none and not @scratch.can_have([wanted], span)
  need = Need { wanted, span, consumer, ready_by: span.day, is_stranded }
  @needs.get_or_insert(need.wanted.name, []).push(need)
}

// What's left of each limited slot's batches.
type Room = Map<Slot, Weight>

// Shares the needs out among the slots, the latest first, and returns them in the order to supply.
//
// A closure can strand a need although earlier ones can be mixed, so the stranded ones come first.
// In a kitchen that never closes, the days' own order does that.
fn Draft.fit_to_slots(edit self, recipe: Recipe, needs: [Need]) -> List<Need> {
  var room: Room = Map(), fitted = List<Need>()
  for need in reverse needs.sorted_by(each => each.span.day) {
    if need.is_stranded {
      fitted.push(need)
    } else {
      latest = Need { ..need, ready_by: @latest_ready_day(recipe, need.span) }
      @spread_back(recipe, latest, edit room, edit fitted)
    }
  }

  fitted.reversed().sorted_by(need => (not need.is_stranded, need.ready_by, need.span.day))
}

// Returns the day on which the first mix to try would be ready, which depends on the Approach.
fn Draft.latest_ready_day(edit self, recipe: Recipe, span: Span) -> Day {
  if @is_ever_closed and @approach is :cautious and @scratch.mix_day(recipe, span) is some(day) {
    return day + recipe.rests
  }

  span.day
}

// Passes whatever a slot has no room for to the slot before it. Only the mix moves, so the tubs
// that are there already needn't be ready any sooner. What runs out of days is stranded.
fn Draft.spread_back(
  self,
  recipe: Recipe,
  take rest: Need,
  edit room: Room,
  edit fitted: List<Need>,
) {
  while rest.wanted.grams > 0 {
    day = rest.ready_by - recipe.rests
    if @is_ever_closed and not @is_in_time(recipe, day, rest.span) {
      return fitted.push(Need { ..rest, ready_by: rest.span.day, is_stranded: true })
    }

    grams = @take_room(recipe, @slot(recipe, day, rest.span), rest.wanted.grams, edit room)
    if grams > 0 {
      fitted.push(Need { ..rest, wanted: Ingredient { ..rest.wanted, grams } })
    }

    rest.wanted.grams -= grams
    rest.ready_by -= 1
  }
}

// Returns how much of what's `wanted` fits in the slot. Nothing is added to a fixed mix.
fn Draft.take_room(self, recipe: Recipe, slot: Slot, wanted: Grams, edit room: Room) -> Grams {
  if not @situation.calendar.is_open(slot.span.day) or @is_fixed(slot) { return 0 }
  batches = @lessons.limits.get(slot) else return wanted
  edit left = room.get_or_insert(slot, recipe.batch * batches)
  grams = min(wanted, left)
  left -= grams
  grams
}

// A closure can stop an inheriting mix from lasting for one use, and leave it good for another. So
// each has its own limit. In a kitchen that never closes, they share one.
fn Draft.slot(self, recipe: Recipe, day: Day, span: Span) -> Slot {
  Slot {
    name: recipe.name,
    span: if @is_ever_closed { span.for_ingredients(recipe, day) } else { Span.on(day) },
  }
}

fn Draft.is_fixed(self, slot: Slot) -> Bool {
  @fixed is some(fixed) and fixed.mixes.get(slot.name) is some(mixes) and mixes.has(slot.span.day)
}

// Says whether `day` is still to come, and a mix from then would last for this use.
fn Draft.is_in_time(self, recipe: Recipe, day: Day, span: Span) -> Bool {
  day >= @situation.today and span.through < day + recipe.keeps
}

// Meets the needs for one recipe, in order, from the fridge, the freezer and, failing those, a new
// mix.
fn Draft.supply(edit self, recipe: Recipe, tubs: [Tub]) {
  all_needs = @fit_to_slots(recipe, @needs.swap_remove(recipe.name) else return)
  var stock = tubs.filter(tub => tub.name == recipe.name)
  @do_fixed_work(recipe, tubs, edit stock)
  for needs in all_needs.chunks_by(need => (need.is_stranded, need.ready_by)) {
    // Months of orders would otherwise leave hundreds of spent tubs to look through.
    if not needs[0].is_stranded {
      stock.retain(tub => tub.grams > 0 and tub.use_by >= needs[0].ready_by)
    }

    for thaw in @thaw_what_helps(edit stock, needs, recipe.batch) {
      @jobs.push(:thaw(position(tubs, thaw.frozen), thaw.day))
    }

    gap = shortfall(stock, needs, recipe.batch)
    if gap.batches > 0 { stock.push(@mix(recipe, gap)) }
    for need in needs { _ = shelf.draw(edit stock, need.wanted, need.span) }
  }
}

fn position(tubs: [Tub], frozen: Tub) -> Size {
  tubs.find_where(tub => tub.number == frozen.number)
    else panic("only the kitchen's own tubs are frozen")
}

fn Draft.do_fixed_work(edit self, recipe: Recipe, tubs: [Tub], edit stock: List<Tub>) {
  fixed = @fixed else return
  thaws = stock.filter_map(tub => (tub, try fixed.thaws.get(tub.number)))
  mixes = fixed.mixes.get(recipe.name) else Map()

  for (frozen, day) in reverse thaws.sorted_by(thaw => thaw.0.use_by) {
    if not @situation.calendar.is_open(day) { panic("work is only fixed for open days") }
    stock[position(stock, frozen)].thaw(day)
    @jobs.push(:thaw(position(tubs, frozen), day))
  }

  for _, mix in mixes {
    if not @situation.calendar.is_open(mix.span.day) { panic("work is only fixed for open days") }
    stock.push(@add_mix(recipe, mix.batches, mix.span, none))
  }
}

// Of the needs that are short, `need` has to last the longest, and `short` is what it lacks.
data Shortfall { batches: Int, need: Need, short: Grams }

// Works out what would have to be made to meet the needs that would share a mix.
fn shortfall(stock: [Tub], needs: [Need], batch: Grams) -> Shortfall {
  var left = copy stock, missing: Weight = 0, longest = 0, its_short: Grams = 0
  for at, need in needs {
    (_, short) = shelf.draw(edit left, need.wanted, need.span)
    if short > 0 and (missing == 0 or need.span.through > needs[longest].span.through) {
      longest = at
      its_short = short
    }

    missing += short
  }

  Shortfall { batches: batches_for(missing, batch), need: needs[longest], short: its_short }
}

data Thaw { at: Size, day: Day, frozen: Tub }

// Thaws every tub for the first of the needs that it could be ready for, and then puts back, newest
// first, each that doesn't save a batch. A frozen tub can't be divided, so it's thawed whole.
fn Draft.thaw_what_helps(self, edit stock: [Tub], needs: [Need], batch: Grams) -> List<Thaw> {
  claim every thaw in result { @situation.calendar.is_open(thaw.day) }

  if stock.all(tub => tub.state is not :frozen(_)) or shortfall(stock, needs, batch).batches == 0 {
    return []
  }

  var possible = List<Thaw>()
  for at, edit tub in stock {
    :frozen(paused) = tub.state else continue
    day = @day_to_try_thawing(paused, needs) else continue
    possible.push(Thaw { at, day, frozen: tub })
    tub.thaw(day)
  }

  fewest = shortfall(stock, needs, batch).batches
  var helpful = List<Thaw>()
  for thaw in reverse possible.sorted_by(each => each.frozen.use_by) {
    stock[thaw.at] = thaw.frozen
    if shortfall(stock, needs, batch).batches > fewest {
      stock[thaw.at].thaw(thaw.day)
      helpful.push(thaw)
    }
  }

  helpful
}

// Returns the day to take a tub out for the first need whose day its own life would reach. Unlike
// `Reach.thaw_day`, this ignores how long the need has to last, and any freezer or inherited date,
// since a tub that's no use is put back. A stricter test could pick a later need's day.
fn Draft.day_to_try_thawing(self, paused: Paused, needs: [Need]) -> Day? {
  claim if result is some(day) { day >= @situation.today and @situation.calendar.is_open(day) }

  for need in needs {
    day = last_day_to_thaw(@situation.calendar, paused, need.span)
    if day >= @situation.today and need.span.day <= day + paused.wait + paused.life { return day }
  }

  none
}

// Schedules the batches to be ready just in time, and returns the tub that they should fill.
fn Draft.mix(edit self, recipe: Recipe, gap: Shortfall) -> Tub {
  Shortfall { batches, need, short } = gap
  day = need.ready_by - recipe.rests
  if need.is_stranded
      or not @situation.calendar.is_open(day)
      or not @is_in_time(recipe, day, need.span) {
    fail Stuck { name: recipe.name, short, consumer: need.consumer }
  }

  @add_mix(recipe, batches, need.span.for_ingredients(recipe, day), @slot(recipe, day, need.span))
}

// `span` is that of its ingredients. A fixed mix has no slot.
fn Draft.add_mix(edit self, recipe: Recipe, batches: Int, span: Span, slot: Slot?) -> Tub {
  proved require @situation.calendar.is_open(span.day)

  grams = units.scale(recipe.batch, batches)
  var made = Tub(tub.unnumbered, recipe, grams, span.day, [])
  if @lessons.inherited_dates.get((recipe.name, span)) is some(use_by) { made.inherit(use_by) }

  for at, wanted in recipe.ingredients_for(grams) {
    per_batch = recipe.ingredients[at].grams
    @add_need(wanted, span, slot.map(its_slot => Consumer { slot: its_slot, batches, per_batch }))
  }

  @jobs.push(:make(Mix { name: recipe.name, batches, span, counted_on: made.use_by }))
  made
}
