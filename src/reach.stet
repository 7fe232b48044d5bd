// Traces the ways in which the tubs could reach a plate that can't be made from scratch. A need is
// *scarce* if nothing that's started from today on can meet it without those tubs.
import ./book { Book, Ingredient, Recipe }
import ./bookings { Order }
import ./calendar { Calendar }
import ./situation { Situation }
import ./span { Span }
import ./timing { Timing, last_day_to_thaw }
import ./tub { Tub }
import ./units { Day, Weight }

// `span` is the day of the mix, and the day that its ingredients have to last through.
pub data PossibleMix { span: Span, most_batches: F64 }

// The figures are upper limits, since they let every use have all of every tub.
data Ways { mixes: List<PossibleMix>, most_tenths: F64 }

pub type Reach {
  pub readonly book: read Book,
  pub readonly calendar: Calendar,
  pub readonly today: Day,
  stock: Map<Text, List<Tub>>,
  scratch: Timing,
  ways: Map<(Text, Span), Ways> = Map(),
}

pub fn Reach.new(situation: Situation) -> Reach {
  Situation { book, calendar, tubs, today } = situation
  stock = tubs.group_by(tub => tub.name)
  Reach { book, calendar, today, stock, scratch: Timing(book, calendar, today) }
}

pub fn tenths(grams: Weight) -> F64 { F64(grams.units) }

pub fn Reach.tubs_of(self, name: Str) -> List<Tub> { @stock.get(name) else [] }

pub fn Reach.scarce(edit self, ingredients: [Ingredient], span: Span) -> List<Ingredient> {
  ingredients.filter(each => not @scratch.can_have([each], span))
}

// Returns the last open day to take a frozen tub out, if it would then do for this span. The tub is
// counted as supply on this answer alone, so it goes by every date that the tub would have.
pub fn Reach.thaw_day(self, frozen: Tub, span: Span) -> Day? {
  :frozen(paused) = frozen.state else return none
  day = last_day_to_thaw(@calendar, paused, span)
  var thawed = copy frozen
  thawed.thaw(day)
  if day >= @today and thawed.use_by >= span.through { day } else { none }
}

// Returns the mixes that would do for a scarce need, and that might have a batch's ingredients.
pub fn Reach.mixes(edit self, recipe: Recipe, span: Span) -> List<PossibleMix> {
  @trace_ways(recipe, span).mixes
}

// No plan can serve more of the order than this.
pub fn Reach.most_portions(edit self, order: Order) -> F64 {
  book = @book
  @most_times(book.desserts[order.dessert].ingredients, Span.on(order.day))
}

fn Reach.most_times(edit self, ingredients: [Ingredient], span: Span) -> F64 {
  book = @book
  var most = F64.infinity()
  for each in @scarce(ingredients, span) {
    available = @trace_ways(book.recipes[each.name], span).most_tenths
    most = min(most, (available / tenths(each.grams)).floor())
    if most == 0.0 { break }
  }

  most
}

fn Reach.trace_ways(edit self, recipe: Recipe, span: Span) -> edit Ways {
  key = (recipe.name, span)
  if @ways.has(key) { return @ways[key] }

  var ways = Ways { mixes: [], most_tenths: 0.0 }
  for tub in @tubs_of(recipe.name) {
    if span.accepts(tub) or @thaw_day(tub, span) is not none {
      ways.most_tenths += tenths(tub.grams)
    }
  }

  for day in max(@today, span.through - recipe.keeps + 1)..=span.day - recipe.rests {
    if not @calendar.is_open(day) { continue }
    mix_span = span.for_ingredients(recipe, day)
    most_batches = @most_times(recipe.ingredients, mix_span)
    if most_batches == 0.0 { continue }
    ways.mixes.push(PossibleMix { span: mix_span, most_batches })
    ways.most_tenths += most_batches * tenths(recipe.batch)
  }

  @ways[key] = ways
  @ways[key]
}

// Names what the order may have to compete for: its scarce components, and all that goes into them.
pub fn Reach.scarce_components(edit self, order: Order) -> Set<Text> {
  book = @book
  var names = Set<Text>()
  var waiting = @scarce(book.desserts[order.dessert].ingredients, Span.on(order.day))
  while waiting.pop() is some(ingredient) {
    recipe = book.recipes.get(ingredient.name) else continue
    if names.has(recipe.name) { continue }
    names.add(recipe.name)
    waiting.extend(recipe.ingredients)
  }

  names
}
