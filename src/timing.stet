// Works back from the day that something is needed, around the closed days, with no eye to amounts.
import ./book { Book, Ingredient, Recipe }
import ./calendar { Calendar }
import ./units { Day }

// When something is used, and the day that it has to last through.
pub data Span { day: Day, through: Day }

// Finds the days on which things can be made from scratch, if no work is done before `first_day`.
pub type Timing {
  book: read Book,
  calendar: Calendar,
  first_day: Day,
  mix_days: Map<(Text, Span), Day?> = Map(),
}

pub fn Timing.new(book: Book, calendar: Calendar, first_day: Day) -> Timing {
  Timing { book, calendar, first_day }
}

// Returns the last open day on which a mix would last, and all its ingredients could be had.
pub fn Timing.mix_day(edit self, recipe: Recipe, span: Span) -> Day? {
  if @mix_days.has((recipe.name, span)) { return @mix_days[(recipe.name, span)] }

  var found: Day? = none
  for day in reverse max(@first_day, span.through - recipe.keeps + 1)..=span.day - recipe.rests {
    if not @calendar.is_open(day) { continue }
    if @can_have(recipe.ingredients, span.for_ingredients(recipe, day)) { found = day }

    // If ingredients can't last until an inheriting mix is used, older ones won't either.
    if found is not none or recipe.inherits_dates { break }
  }

  @mix_days[(recipe.name, span)] = found
  found
}

fn Span.for_ingredients(self, recipe: Recipe, mix_day: Day) -> Span {
  Span { day: mix_day, through: if recipe.inherits_dates { @through } else { mix_day } }
}

pub fn Timing.can_have(edit self, ingredients: [Ingredient], span: Span) -> Bool {
  book = @book
  for ingredient in ingredients {
    recipe = book.recipes.get(ingredient.name) else continue
    if @mix_day(recipe, span) is none { return false }
  }

  true
}
