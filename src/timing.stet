// Works back from the day that something is needed, around the closed days, with no eye to amounts.
import ./book { Book, Ingredient, Recipe }
import ./calendar { Calendar }
import ./span { Span }
import ./tub { Paused, Tub }
import ./units { Day }

// Finds the days on which things can be made from scratch, if no work is done before `first_day`.
pub type Timing {
  book: read Book,
  calendar: Calendar,
  first_day: Day,
  mix_days: Map<(Text, Span), Day?> = Map(),
  start_days: Map<(Text, Span), Day> = Map(),
}

pub fn Timing.new(book: Book, calendar: Calendar, first_day: Day) -> Timing {
  Timing { book, calendar, first_day }
}

// Returns the last open day on which a mix would last, and all its ingredients could be had.
pub fn Timing.mix_day(edit self, recipe: Recipe, span: Span) -> Day? {
  if @mix_days.has((recipe.name, span)) { return @mix_days[(recipe.name, span)] }

  var found: Day? = none
  for day in reverse max(@first_day, span.through - recipe.keeps + 1)..=span.day - recipe.rests {
    if not @calendar.is_open(day) { continue }
    if @can_have(recipe.ingredients, span.for_ingredients(recipe, day)) { found = day }

    // If ingredients can't last until an inheriting mix is used, older ones won't either.
    if found is not none or recipe.inherits_dates { break }
  }

  @mix_days[(recipe.name, span)] = found
  found
}

pub fn Timing.can_have(edit self, ingredients: [Ingredient], span: Span) -> Bool {
  book = @book
  for ingredient in ingredients {
    recipe = book.recipes.get(ingredient.name) else continue
    if @mix_day(recipe, span) is none { return false }
  }

  true
}

// Returns the last open day to take a frozen tub out, so that it's ready for this span. That day
// may be past, and the tub may not last.
pub fn last_day_to_thaw(calendar: Calendar, paused: Paused, span: Span) -> Day {
  calendar.last_open(span.day - paused.wait)
}

// Returns the last day of service whose work could begin on `latest` or before it.
pub fn Timing.horizon(edit self, plate: [Ingredient], tubs: [Tub], latest: Day) -> Day {
  claim result >= latest

  // This takes longer strides until it has gone too far, and then shorter ones.
  var last = latest, stride = 1
  while stride > 0 {
    day = last + stride
    if @start_day(plate, Span.on(day), tubs) <= latest {
      last = day
      stride *= 2
    } else {
      stride /= 2
    }
  }

  last
}

// Returns the first day on which a mix or a thaw for these ingredients could fall. What can't be
// made counts from the last open day that would let it rest. A later span never starts earlier.
fn Timing.start_day(edit self, ingredients: [Ingredient], span: Span, tubs: [Tub]) -> Day {
  book = @book
  var start = span.day
  for ingredient in ingredients {
    recipe = book.recipes.get(ingredient.name) else continue
    if not @start_days.has((recipe.name, span)) {
      day = @mix_day(recipe, span) else @calendar.last_open(span.day - recipe.rests)
      var first = @start_day(recipe.ingredients, span.for_ingredients(recipe, day), tubs)
      for tub in tubs {
        if tub.state is :frozen(paused) and tub.name == recipe.name {
          first = min(first, last_day_to_thaw(@calendar, paused, span))
        }
      }

      @start_days[(recipe.name, span)] = first
    }

    start = min(start, @start_days[(recipe.name, span)])
  }

  start
}
