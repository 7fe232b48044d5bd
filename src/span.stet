// The days for which something has to be good.
import ./book { Recipe }
import ./tub { Tub }
import ./units { Day }

// It's used on `day`. If that's in a mix that inherits its date, it has to last `through` the day
// that the mix is needed for.
pub data Span { day: Day, through: Day }

// The span of something that only has to be good on the day that it's used.
pub fn Span.on(day: Day) -> Span { Span { day, through: day } }

// Returns the span of a recipe's ingredients, if it's mixed on `mix_day` for this span.
pub fn Span.for_ingredients(self, recipe: Recipe, mix_day: Day) -> Span {
  Span { day: mix_day, through: if recipe.inherits_dates { @through } else { mix_day } }
}

pub fn Span.accepts(self, tub: Tub) -> Bool { tub.is_usable(@day) and tub.use_by >= @through }
