// Decides what to thaw and make on each day. Everything is done as late as it can be, so that it's
// fresh, and so that a canceled table wastes little. Plan's guarantees don't depend on this module.
import ./book { Book, Ingredient, Recipe }
import ./bookings { Order }
import ./plan { Plan }
import ./shelf { Lack, Use }
import ./tub { Tub }
import ./units { Day, Grams, Weight }

// There isn't enough of this component, and more would have had to be started before today.
pub data TooLate { name: Text }

data Need { wanted: Ingredient, use: Use }

// `counted_on` is the last day on which the draft expects to be able to use the new tub.
data Mix { name: Text, batches: Int, use: Use, counted_on: Day }

type Job = thaw(at: Size, day: Day) | make(Mix) | serve(Order)

// The date that a tub turned out to inherit, by its recipe, the day that it's made and the day that
// its ingredients had to last through.
type LearnedDates = Map<(Text, Day, Day), Day>

// Plans every one of the orders in full, starting on the morning of `today`.
//
// A draft works down from the desserts, so it can't yet know what date a new tub will inherit. It
// hopes for the best, and if it counted on leftovers that won't last, it's redone with the dates
// that were found. Those only ever get earlier, so this ends.
pub fn plan_all(book: Book, tubs: [Tub], orders: [Order], today: Day) -> Plan {
  var learned: LearnedDates = Map()
  loop {
    jobs = draft(book, tubs, orders, today, learned)
    known = copy learned
    plan = carry_out(book, tubs, jobs, edit learned) catch Lack(_) {
      if learned == known {
        panic("a draft works if its tubs last as long as it counted on")
      }

      continue
    }

    return without_spare_work(book, tubs, jobs, plan)
  }
}

// A redone draft may share out the tubs differently, so that one lasts longer than was learned, and
// a later batch or thaw isn't needed after all. `plan` has a step for each of the jobs.
fn without_spare_work(book: Book, tubs: [Tub], jobs: [Job], take plan: Plan) -> Plan {
  for at, step in reverse plan.steps {
    is_spare = match step.task {
      :thaw(thawed) => plan.tubs[thawed].grams == plan.filled[thawed]
      :make(made, _) => plan.tubs[made].grams >= book.recipes[plan.tubs[made].name].batch
      :serve(_, _) => false
    }

    if not is_spare { continue }

    var fewer = copy jobs, unused: LearnedDates = Map()
    if jobs[at] is :make(mix) and mix.batches > 1 {
      fewer[at] = :make(Mix { ..mix, batches: mix.batches - 1 })
    } else {
      _ = fewer.remove(at)
    }

    smaller = carry_out(book, tubs, fewer, edit unused) catch Lack(_) { continue }
    return without_spare_work(book, tubs, fewer, smaller)
  }

  plan
}

fn carry_out(book: Book, tubs: [Tub], jobs: [Job], edit learned: LearnedDates) -> Plan {
  var plan = Plan(tubs)
  for job in jobs {
    match job {
      :thaw(at, day) => plan.thaw(at, day)
      :serve(order) => plan.serve(book, book.desserts[order.dessert], order.portions, order.day)
      :make(mix) => {
        plan.make(book, book.recipes[mix.name], mix.batches, mix.use)
        use_by = plan.tubs[plan.tubs.size - 1].use_by
        if use_by < mix.counted_on { learned[(mix.name, mix.use.day, mix.use.through)] = use_by }
      }
    }
  }

  plan
}

type Draft { today: Day, needs: Map<Text, List<Need>> = Map(), jobs: List<Job> = [] }

fn draft(book: Book, tubs: [Tub], orders: [Order], today: Day, learned: LearnedDates) -> List<Job> {
  var work = Draft { today }
  for order in orders {
    ingredients = book.desserts[order.dessert].ingredients_for(order.portions)
    work.add_needs(ingredients, Use { day: order.day, through: order.day })
  }

  // In this order, all that's needed of a recipe is known before it's rounded to batches.
  for recipe in reverse book.recipes.values() { work.supply(recipe, tubs, learned) }

  // The sort is stable, so each day's subrecipes stay ahead of the recipes that use them.
  (work.jobs.reversed() + orders.map(order => Job.serve(order))).sorted_by(job => job.time())
}

fn Job.time(self) -> (Day, Int) {
  match self {
    :thaw(_, day) => (day, 0)
    :make(mix) => (mix.use.day, 1)
    :serve(order) => (order.day, 2)
  }
}

fn Draft.add_needs(edit self, ingredients: [Ingredient], use: Use) {
  for wanted in ingredients {
    @needs.get_or_insert(wanted.name, []).push(Need { wanted, use })
  }
}

// Meets each day's needs for one recipe from the fridge, the freezer and, failing those, a new mix.
fn Draft.supply(edit self, recipe: Recipe, tubs: [Tub], learned: LearnedDates) {
  all_needs = (@needs.get(recipe.name) else return).sorted_by(need => need.use.day)
  var stock = tubs.filter(tub => tub.name == recipe.name)
  for needs in all_needs.chunks_by(need => need.use.day) {
    for thaw in thaw_what_helps(edit stock, needs, recipe.batch, @today) {
      at = tubs.find_where(tub => tub.number == thaw.frozen.number)
        else panic("only the kitchen's own tubs are frozen")
      @jobs.push(:thaw(at, thaw.day))
    }

    gap = shortfall(stock, needs, recipe.batch)
    if gap.batches > 0 { stock.push(@mix(recipe, gap, learned)) }
    for need in needs { _ = shelf.draw(edit stock, need.wanted, need.use) }
  }
}

data Shortfall { batches: Int, use: Use }

// Works out what would have to be made to meet one day's needs.
fn shortfall(stock: [Tub], needs: [Need], batch: Grams) -> Shortfall {
  day = needs[0].use.day
  var left = copy stock, missing: Weight = 0, through = day
  for need in needs {
    (_, short) = shelf.draw(edit left, need.wanted, need.use)
    missing += short
    if short > 0 { through = max(through, need.use.through) }
  }

  Shortfall { batches: batches_for(missing, batch), use: Use { day, through } }
}

data Thaw { at: Size, day: Day, frozen: Tub }

// Thaws every tub that could be ready for one day's needs, and then puts back, newest first, each
// that doesn't save a batch. A frozen tub can't be divided, so it's thawed whole.
fn thaw_what_helps(edit stock: [Tub], needs: [Need], batch: Grams, today: Day) -> List<Thaw> {
  if shortfall(stock, needs, batch).batches == 0 { return [] }

  var possible = List<Thaw>()
  for at, edit tub in stock {
    :frozen(paused) = tub.state else continue
    day = needs[0].use.day - paused.wait
    if day < today { continue }
    possible.push(Thaw { at, day, frozen: tub })
    tub.thaw(day)
  }

  fewest = shortfall(stock, needs, batch).batches
  var helpful = List<Thaw>()
  for thaw in reverse possible.sorted_by(each => each.frozen.use_by) {
    stock[thaw.at] = thaw.frozen
    if shortfall(stock, needs, batch).batches > fewest {
      stock[thaw.at].thaw(thaw.day)
      helpful.push(thaw)
    }
  }

  helpful
}

// Schedules the batches to be ready just in time, and returns the tub that they should fill.
fn Draft.mix(edit self, recipe: Recipe, gap: Shortfall, learned: LearnedDates) -> Tub {
  Shortfall { batches, use } = gap
  day = use.day - recipe.rests
  if day < @today { fail TooLate { name: recipe.name } }

  grams = units.scale(recipe.batch, batches)
  var made = Tub(tub.unnumbered, recipe, grams, day, [])
  through = if recipe.inherits_dates { use.through } else { day }
  if learned.get((recipe.name, day, through)) is some(use_by) { made.inherit(use_by) }

  ingredient_use = Use { day, through }
  @add_needs(recipe.ingredients_for(grams), ingredient_use)
  mix = Mix { name: recipe.name, batches, use: ingredient_use, counted_on: made.use_by }
  @jobs.push(:make(mix))
  made
}

fn batches_for(needed: Weight, batch: Grams) -> Int {
  require needed >= 0 and batch > 0

  // That's enough, and one fewer wouldn't be.
  claim (result - 1) * batch.units < needed.units <= result * batch.units

  needed.units.ceil_div(batch.units)
}
