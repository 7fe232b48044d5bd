// Decides what to thaw and make on each day. Everything is done as late as it can be, so that it's
// fresh, and so that a canceled table wastes little. Plan's guarantees don't depend on this module.
import ./book { Book, Ingredient, Recipe }
import ./bookings { Order }
import ./plan { Plan }
import ./shelf { Lack, Use }
import ./tub { Tub }
import ./units { Day, Grams, Weight }

// There isn't enough of this component, and more would have had to be started before today.
pub data TooLate { name: Text }

data Need { wanted: Ingredient, use: Use }

// `counted_on` is the last day on which the draft expects to be able to use the new tub.
data Mix { name: Text, batches: Int, use: Use, counted_on: Day }

type Job = thaw(at: Size, day: Day) | make(Mix) | serve(Order)

// The date that a recipe's tub turned out to inherit, by the recipe and the day that it's made.
type LearnedDates = Map<(Text, Day), Day>

// Plans every one of the orders in full, starting on the morning of `today`.
//
// A draft works down from the desserts, so it can't yet know what date a new tub will inherit. It
// hopes for the best, and if it counted on leftovers that won't last, it's redone with the dates
// that were found. Those only ever get earlier, so this ends.
pub fn plan_all(book: Book, tubs: [Tub], orders: [Order], today: Day) -> Plan {
  var learned: LearnedDates = Map()
  loop {
    jobs = draft(book, tubs, orders, today, learned)
    known = copy learned
    return carry_out(book, tubs, jobs, edit learned) catch Lack(_) {
      if learned == known {
        panic("a draft works if its tubs last as long as it counted on")
      }

      continue
    }
  }
}

fn carry_out(book: Book, tubs: [Tub], jobs: [Job], edit learned: LearnedDates) -> Plan {
  var plan = Plan(tubs)
  for job in jobs {
    match job {
      :thaw(at, day) => plan.thaw(at, day)
      :serve(order) => plan.serve(book, book.desserts[order.dessert], order.portions, order.day)
      :make(mix) => {
        plan.make(book, book.recipes[mix.name], mix.batches, mix.use)
        use_by = plan.tubs[plan.tubs.size - 1].use_by
        if use_by < mix.counted_on { learned[(mix.name, mix.use.day)] = use_by }
      }
    }
  }

  plan
}

type Draft { today: Day, needs: Map<Text, List<Need>> = Map(), jobs: List<Job> = [] }

fn draft(book: Book, tubs: [Tub], orders: [Order], today: Day, learned: LearnedDates) -> List<Job> {
  var work = Draft { today }
  for order in orders {
    ingredients = book.desserts[order.dessert].ingredients_for(order.portions)
    work.add_needs(ingredients, Use { day: order.day, through: order.day })
  }

  // In this order, all that's needed of a recipe is known before it's rounded to batches.
  for recipe in reverse book.recipes.values() { work.supply(recipe, tubs, learned) }

  // The sort is stable, so each day's subrecipes stay ahead of the recipes that use them.
  (work.jobs.reversed() + orders.map(order => Job.serve(order))).sorted_by(job => job.time())
}

fn Job.time(self) -> (Day, Int) {
  match self {
    :thaw(_, day) => (day, 0)
    :make(mix) => (mix.use.day, 1)
    :serve(order) => (order.day, 2)
  }
}

fn Draft.add_needs(edit self, ingredients: [Ingredient], use: Use) {
  for wanted in ingredients {
    @needs.get_or_insert(wanted.name, []).push(Need { wanted, use })
  }
}

// Meets each day's needs for one recipe from the fridge, then the freezer, and then a new mix.
fn Draft.supply(edit self, recipe: Recipe, tubs: [Tub], learned: LearnedDates) {
  needs = (@needs.get(recipe.name) else return).sorted_by(need => need.use.day)
  var stock = tubs.filter(tub => tub.name == recipe.name)
  for same_day in needs.chunks_by(need => need.use.day) {
    day = same_day[0].use.day
    var missing: Weight = 0, through = day
    for need in same_day {
      short = @take_or_thaw(edit stock, need, tubs)
      missing += short
      if short > 0 { through = max(through, need.use.through) }
    }

    if missing > 0 {
      stock.push(@mix(recipe, missing, Use { day, through }, learned))
    }
  }
}

// Returns how much is still missing. A frozen tub can't be divided, so it's thawed whole.
fn Draft.take_or_thaw(edit self, edit stock: [Tub], need: Need, tubs: [Tub]) -> Grams {
  var wanted = copy need.wanted
  loop {
    wanted.grams = shelf.draw(edit stock, wanted, need.use).1
    if wanted.grams == 0 { return 0 }

    (at, day) = first_to_thaw(stock, need.use, @today) else return wanted.grams
    stock[at].thaw(day)
    position = tubs.find_where(tub => tub.number == stock[at].number)
      else panic("only the kitchen's own tubs are frozen")
    @jobs.push(:thaw(position, day))
  }
}

// Finds the frozen tub with the earliest date that can be ready in time, and the day to take it
// out.
fn first_to_thaw(stock: [Tub], use: Use, today: Day) -> (Size, Day)? {
  var choices = List<(Size, Day)>()
  for at, frozen in stock {
    :frozen(paused) = frozen.state else continue
    day = use.day - paused.wait
    var thawed = copy frozen
    thawed.thaw(day)
    if day >= today and use.accepts(thawed) { choices.push((at, day)) }
  }

  choices.min_by(((at, _)) => stock[at].use_by)
}

// Schedules enough batches to be ready for `use`, and returns what they'll leave over.
fn Draft.mix(edit self, recipe: Recipe, missing: Weight, use: Use, learned: LearnedDates) -> Tub {
  day = use.day - recipe.rests
  if day < @today { fail TooLate { name: recipe.name } }

  batches = batches_for(missing, recipe.batch)
  grams = units.scale(recipe.batch, batches)
  var leftovers = Tub(tub.unnumbered, recipe, grams - missing, day, [])
  if learned.get((recipe.name, day)) is some(use_by) { leftovers.inherit(max(use_by, use.through)) }

  ingredient_use = Use { day, through: if recipe.inherits_dates { use.through } else { day } }
  @add_needs(recipe.ingredients_for(grams), ingredient_use)
  @jobs.push(:make(Mix {
    name: recipe.name,
    batches,
    use: ingredient_use,
    counted_on: leftovers.use_by,
  }))

  leftovers
}

fn batches_for(needed: Weight, batch: Grams) -> Int {
  require needed > 0 and batch > 0

  // That's enough, and one fewer wouldn't be.
  claim (result - 1) * batch.units < needed.units <= result * batch.units

  needed.units.ceil_div(batch.units)
}
