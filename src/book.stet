// The recipe book: how each component is made and how long it keeps, and what goes on each plate.
import graph
import ./mistake { Mistake }
import ./units { Days, Grams }
import ./usual { Usual }

// An ingredient that has no recipe comes from the pantry, and isn't tracked.
pub data Ingredient { name: Text, grams: Grams }
pub data Freezing { keeps: Days, thaws: Days }

pub data Recipe {
  name: Text,
  batch: Grams,  // The smallest workable amount. The ingredients are for this much.
  keeps: Days,   // This counts the day that it's made.
  rests: Days = 0,
  inherits_dates: Bool = false,
  freezing: Freezing? = none,
  ingredients: List<Ingredient> = [],
} where batch > 0

pub type Percent = Int where 0 <= it <= 100

// `sells` is the share of guests who order it, and the ingredients are for one portion.
pub data Dessert { name: Text, sells: Percent = 0, ingredients: List<Ingredient> }

pub type Book {
  pub readonly recipes: Map<Text, Recipe>,  // Each comes after its subrecipes.
  pub readonly desserts: Map<Text, Dessert>,
  pub readonly usual: Usual,
}
  where recipes.all((name, recipe) => recipe.name == name)
    and desserts.all((name, dessert) => dessert.name == name)

// Refuses recipes that contain themselves, or that could never be used.
pub fn Book.new(
  recipes: Map<Text, Recipe>,
  take desserts: Map<Text, Dessert>,
  take usual: Usual = Usual(),
) -> Book {
  book = Book { recipes: subrecipes_first(recipes), desserts, usual }
  book.check_shelf_lives()
  book
}

fn subrecipes_first(recipes: Map<Text, Recipe>) -> Map<Text, Recipe> {
  var edges = List<(Text, Text)>()
  for name, recipe in recipes {
    for ingredient in recipe.ingredients {
      if recipes.has(ingredient.name) { edges.push((name, ingredient.name)) }
    }
  }

  match graph.dependency_order(recipes.keys(), edges) {
    :sorted(names) => Map.of(names, name => (name, recipes[name]))
    :cycle(names) => fail Mistake("a recipe contains itself: {names.join(", ")}")
  }
}

// The schedule relies on this: with enough notice, anything can be made in time.
fn Book.check_shelf_lives(self) {
  var usable_days = Map<Text, Int>()  // When made from the freshest ingredients.
  for name, recipe in @recipes {
    var keeps: Int = recipe.keeps
    for ingredient in recipe.ingredients {
      if recipe.inherits_dates and usable_days.get(ingredient.name) is some(days) {
        keeps = min(keeps, days)
      }
    }

    if keeps <= recipe.rests {
      fail Mistake(
        "{name} would always expire before it's ready: it rests {recipe.rests.with_noun("night", "nights")}, and lasts {keeps.with_noun("day", "days")} counting the day it's made"
      )
    }

    usable_days[name] = keeps - recipe.rests
  }
}

pub fn Book.recipe(self, name: Str) -> read Recipe {
  @recipes.get(name) else fail Mistake("there's no recipe for '{name}'")
}

pub fn Book.dessert(self, name: Str) -> read Dessert {
  @desserts.get(name) else fail Mistake("there's no dessert called '{name}'")
}

// The tenths of a gram of one thing that a list of ingredients calls for.
pub spec fn weight_of(ingredients: [Ingredient], name: Text) -> Int {
  ingredients.sum(each => if each.name == name { each.grams.units } else { 0 })
}

// The same for `times / per` of the list, rounded up.
pub spec fn share_of(ingredients: [Ingredient], name: Text, times: Int, per: Int) -> Int {
  if per <= 0 { return 0 }
  ingredients.sum(each => if each.name == name {
    (each.grams.units * times).ceil_div(per)
  } else {
    0
  })
}

// Nothing comes out of a tub for what's in the pantry.
pub spec fn Book.from_tubs(self, name: Text, tenths: Int) -> Int {
  if @recipes.has(name) { tenths } else { 0 }
}

// A whole number of batches or portions needs no rounding.
pub proof fn whole_share(ingredients: [Ingredient], name: Text, count: Int, per: Int) {
  require per > 0
  claim share_of(ingredients, name, per * count, per) == count * weight_of(ingredients, name)

  sum_scaled(
    ingredients,
    count,
    each => if each.name == name { each.grams.units } else { 0 },
    each => if each.name == name { (each.grams.units * (per * count)).ceil_div(per) } else { 0 },
  )
}

pub fn Recipe.ingredients_for(self, grams: Grams) -> List<Ingredient> {
  claim if succeeds {
    every name: Text {
      weight_of(result, name) == share_of(@ingredients, name, grams.units, @batch.units)
    }
  }

  scaled(@ingredients, grams.units, @batch.units)
}

pub fn Dessert.ingredients_for(self, portions: Int) -> List<Ingredient> {
  claim if succeeds {
    every name: Text {
      weight_of(result, name) == portions * weight_of(@ingredients, name)
    }
  }

  prove every name: Text {
    share_of(@ingredients, name, portions, 1) == portions * weight_of(@ingredients, name)
  } by {
    whole_share(@ingredients, name, portions, 1)
  }

  scaled(@ingredients, portions, 1)
}

fn scaled(ingredients: [Ingredient], numerator: Int, denominator: Int) -> List<Ingredient> {
  claim if succeeds {
    every name: Text {
      weight_of(result, name) == share_of(ingredients, name, numerator, denominator)
    }
  }

  ingredients.map(each => Ingredient {
    ..each,
    grams: units.scale(each.grams, numerator, denominator),
  })
}
