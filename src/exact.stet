// Weighs every way to thaw and mix the scarce things for some orders, as one linear problem. Each
// recipe's amounts are counted in its batches.
import ./book { Ingredient, Recipe }
import ./bookings { Order }
import ./fixed_work { FixedWork }
import ./linear { Problem, Term }
import ./reach { Reach, tenths }
import ./span { Span }
import ./units { Day }

// Work costs more for each night that it's early, and a batch costs far more than a thaw.
const batch_cost = 1000

// How many batches to make on a day, from ingredients that last through another.
data MixChoice { name: Text, span: Span, unknown: Size }

// How many of some tubs that are all alike to take out on a day.
data ThawChoice { numbers: List<Int>, day: Day, unknown: Size }

// All there is of a recipe with the same dates: what's in the fridge, and what the choices add.
data Lot { held: F64 = 0.0, added: List<Term> = [] }
data Dates { ready: Day, use_by: Day }

fn Dates.cover(self, span: Span) -> Bool { @ready <= span.day and span.through <= @use_by }

// What the choices call for of one recipe.
type Needs = Map<Span, List<Term>>

pub type Choices {
  pub readonly problem: Problem,
  pub readonly portions: List<Size> = [],  // The unknown for each order.
  last_day: Day,
  mixes: List<MixChoice> = [],
  thaws: List<ThawChoice> = [],
  needs: Map<Text, Needs> = Map(),
}

pub fn Choices.new(edit reach: Reach, orders: [Order]) -> Choices {
  book = reach.book
  last_day = orders.map(order => order.day).max() else reach.today
  var choices = Choices { problem: Problem(), last_day }
  for order in orders {
    unknown = choices.problem.count(F64(order.portions))
    choices.portions.push(unknown)
    plate = book.desserts[order.dessert].ingredients
    choices.call_for(edit reach, plate, Span.on(order.day), unknown)
  }

  for recipe in reverse book.recipes.values() { choices.supply(edit reach, recipe) }
  choices.allow_one_mix_a_day()
  choices
}

// Each one of the `unknown` takes these ingredients.
fn Choices.call_for(
  edit self,
  edit reach: Reach,
  ingredients: [Ingredient],
  span: Span,
  unknown: Size,
) {
  for each in reach.scarce(ingredients, span) {
    factor = tenths(each.grams) / tenths(reach.book.recipes[each.name].batch)
    @needs.get_or_insert(each.name, Map()).get_or_insert(span, []).push(Term { unknown, factor })
  }
}

// Each need is met in full from the lots whose dates cover it, and no lot gives more than it has.
fn Choices.supply(edit self, edit reach: Reach, recipe: Recipe) {
  needs = @needs.swap_remove(recipe.name) else return
  var lots = Map<Dates, Lot>()
  for tub in reach.tubs_of(recipe.name) {
    if tub.state is :frozen(_) { continue }
    edit lot = lots.get_or_insert(Dates { ready: tub.ready, use_by: tub.use_by }, Lot {})
    lot.held += tenths(tub.grams) / tenths(recipe.batch)
  }

  @add_mixes(edit reach, recipe, needs, edit lots)
  @add_thaws(reach, recipe, needs, edit lots)

  var unmet = copy needs
  for dates, lot in lots {
    var drawn = List<Term>()
    for span, terms in needs {
      if not dates.cover(span) { continue }
      unknown = @problem.amount(@problem.highest(terms))
      drawn.push(Term { unknown, factor: 1.0 })
      unmet[span].push(Term { unknown, factor: -1.0 })
    }

    if not drawn.is_empty() { @problem.at_most(drawn + negated(lot.added), lot.held) }
  }

  for _, terms in unmet { @problem.at_most(terms, 0.0) }
}

fn negated(terms: [Term]) -> List<Term> { terms.map(term => Term { ..term, factor: -term.factor }) }

fn Choices.add_mixes(
  edit self,
  edit reach: Reach,
  recipe: Recipe,
  needs: Needs,
  edit lots: Map<Dates, Lot>,
) {
  var limits = Map<Span, F64>()
  for span, _ in needs {
    for mix in reach.mixes(recipe, span) { limits[mix.span] = mix.most_batches }
  }

  if limits.is_empty() { return }
  for span, edit limit in limits {
    covered = needs.filter((need, _) => dates_of(recipe, span).cover(need))
    limit = min(limit, covered.values().sum(terms => @problem.highest(terms)).ceil())
  }

  // Settling the total first spares the search every split of a total that can't be had.
  total = @problem.count(limits.values().sum())
  var made = List<Term>()
  for span, limit in limits {
    cost = batch_cost * (1 + @last_day - span.day) + span.through - span.day
    unknown = @problem.count(limit, cost)
    @mixes.push(MixChoice { name: recipe.name, span, unknown })
    @call_for(edit reach, recipe.ingredients, span, unknown)
    made.push(Term { unknown, factor: 1.0 })
    lots.get_or_insert(dates_of(recipe, span), Lot {}).added.push(Term { unknown, factor: 1.0 })
  }

  @problem.exactly(made + [Term { unknown: total, factor: -1.0 }], 0.0)
}

// A mix that inherits can only be counted on for as long as its ingredients have to last.
fn dates_of(recipe: Recipe, mix: Span) -> Dates {
  use_by = if recipe.inherits_dates { mix.through } else { mix.day + recipe.keeps - 1 }
  Dates { ready: mix.day + recipe.rests, use_by }
}

fn Choices.add_thaws(
  edit self,
  reach: Reach,
  recipe: Recipe,
  needs: Needs,
  edit lots: Map<Dates, Lot>,
) {
  // Of two tubs that would do, the older costs less.
  oldest_first = reach.tubs_of(recipe.name).sorted_by(tub => tub.use_by)
  for rank, alike in oldest_first.group_by(tub => (tub.grams, tub.use_by, tub.state)).values() {
    var taken = List<Term>()
    for day in Set.of(needs.filter_map((span, _) => reach.thaw_day(alike[0], span))) {
      unknown = @problem.count(F64(alike.size), cost: 1 + rank + @last_day - day)
      @thaws.push(ThawChoice { numbers: alike.map(tub => tub.number), day, unknown })
      taken.push(Term { unknown, factor: 1.0 })

      var thawed = copy alike[0]
      thawed.thaw(day)
      edit lot = lots.get_or_insert(Dates { ready: thawed.ready, use_by: thawed.use_by }, Lot {})
      lot.added.push(Term { unknown, factor: tenths(thawed.grams) / tenths(recipe.batch) })
    }

    if taken.size > 1 { @problem.at_most(taken, F64(alike.size)) }
  }
}

// A recipe that inherits has a choice for each day that it might have to last through.
fn Choices.allow_one_mix_a_day(edit self) {
  for rivals in @mixes.group_by(mix => (mix.name, mix.span.day)).values() {
    if rivals.size == 1 { continue }
    var chosen = List<Term>()
    for mix in rivals {
      batches = Term { unknown: mix.unknown, factor: 1.0 }
      is_chosen = @problem.count(1.0)
      allowed = Term { unknown: is_chosen, factor: -@problem.highest([batches]) }
      @problem.at_most([batches, allowed], 0.0)
      chosen.push(Term { unknown: is_chosen, factor: 1.0 })
    }

    @problem.at_most(chosen, 1.0)
  }
}

// Adds the thaws and mixes that an answer to the problem stands for.
pub fn Choices.add_work(self, answer: [Int], edit work: FixedWork) {
  for MixChoice { name, span, unknown } in @mixes {
    if answer[unknown] > 0 { work.add_mix(name, span, answer[unknown]) }
  }

  for ThawChoice { numbers, day, unknown } in @thaws {
    still_frozen = numbers.filter(number => not work.thaws.has(number))
    for number in still_frozen.first_items(answer[unknown]) { work.thaws[number] = day }
  }
}
