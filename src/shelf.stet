// Takes grams out of tubs, earliest date first. The night's entry and the plan both do it this way.
import ./book { Book, Ingredient, weight_of }
import ./span { Span }
import ./tub { Tub }
import ./units { Grams, Weight }

// Grams taken from the tub at a position on the shelf.
pub data Draw { at: Size, grams: Grams }

pub data Lack { name: Text, needed: Grams, found: Weight }

// Where the chef `named` tubs of an ingredient, no others will do.
fn will_do(tub: Tub, span: Span, named: [Tub]) -> Bool {
  span.accepts(tub)
    and (named.all(each => each.name != tub.name) or named.any(each => each.number == tub.number))
}

fn first_to_use(tubs: [Tub], name: Str, span: Span, named: [Tub]) -> Size? {
  claim if result is some(at) {
    at < tubs.size and tubs[at].name == name and will_do(tubs[at], span, named)
  }

  var first: Size? = none
  for at, tub in tubs {
    if tub.grams > 0 and tub.name == name and will_do(tub, span, named) {
      if first is some(best) and tubs[best].use_by <= tub.use_by { continue }
      first = at
    }
  }

  first
}

pub spec fn drawn_from(draws: [Draw], at: Int) -> Int {
  draws.sum(draw => if draw.at == at { draw.grams.units } else { 0 })
}

// The tenths of a gram of one thing that are in the tubs, whether or not they can be used.
pub spec fn stock_of(tubs: [Tub], name: Text) -> Int {
  tubs.sum(tub => if tub.name == name { tub.grams.units } else { 0 })
}

// The tenths of a gram of one thing that these draws take.
pub spec fn drawn_of(draws: [Draw], tubs: [Tub], name: Text) -> Int {
  draws.sum(draw => if draw.at < tubs.size and tubs[draw.at].name == name {
    draw.grams.units
  } else {
    0
  })
}

// Every tub is as it was, less just what was drawn from it.
pub spec fn is_accounted_for(before: [Tub], after: [Tub], draws: [Draw]) -> Bool {
  after.size == before.size and every at in 0..before.size {
    after[at].has_same_label(before[at])
      and after[at].grams.units == before[at].grams.units - drawn_from(draws, at)
  }
}

// Takes as much of the ingredient as the tubs can give, and returns how much is still missing.
pub fn draw(
  edit tubs: [Tub],
  wanted: Ingredient,
  span: Span,
  named: [Tub] = [],
) -> (List<Draw>, Grams) {
  claim is_accounted_for(old tubs, tubs, result.0)
  claim every each in result.0 {
    each.at < tubs.size and tubs[each.at].name == wanted.name and tubs[each.at].is_usable(span.day)
  }

  claim result.0.sum(each => each.grams.units) + result.1.units == wanted.grams.units
  claim every name: Text {
    taken = if name == wanted.name { wanted.grams.units - result.1.units } else { 0 }
    drawn_of(result.0, old tubs, name) == taken
      and stock_of(tubs, name) == stock_of(old tubs, name) - taken
  }

  var draws = List<Draw>(), missing = wanted.grams
  while missing > 0 {
    at = first_to_use(tubs, wanted.name, span, named) else break
    grams = min(missing, tubs[at].grams)
    tubs[at].grams -= grams
    missing -= grams
    draws.push(Draw { at, grams })
  }

  (draws, missing)
}

// Takes each ingredient that isn't from the pantry, or takes nothing if one is lacking.
pub fn gather(
  edit tubs: [Tub],
  book: Book,
  ingredients: [Ingredient],
  span: Span,
  named: [Tub] = [],
) -> List<Draw> {
  claim if fails { identical(tubs, old tubs) }
  claim if succeeds {
    is_accounted_for(old tubs, tubs, result)
      and every each in result { each.at < tubs.size and tubs[each.at].is_usable(span.day) }
  }

  // It takes just what's called for, and the tubs are that much lighter.
  claim if succeeds {
    every name: Text {
      wanted = book.from_tubs(name, weight_of(ingredients, name))
      drawn_of(result, old tubs, name) == wanted
        and stock_of(tubs, name) == stock_of(old tubs, name) - wanted
    }
  }

  components = ingredients.filter(wanted => book.recipes.has(wanted.name))
  for wanted in components {
    found = available(tubs, wanted.name, span, named)
    if found < wanted.grams { fail Lack { name: wanted.name, needed: wanted.grams, found } }
  }

  var draws = List<Draw>()
  for done, wanted in components {
    invariant every name: Text {
      drawn_of(draws, old tubs, name) == weight_of(components[..done], name)
        and stock_of(tubs, name) == stock_of(old tubs, name) - weight_of(components[..done], name)
    }

    spec before = tubs
    (taken, missing) = draw(edit tubs, wanted, span, named)
    prove every name: Text {
      drawn_of(taken, before, name) == drawn_of(taken, old tubs, name)
    }

    if missing > 0 {
      panic("no ingredient is listed twice, so what was available still is")
    }

    draws.append(taken)
  }

  draws
}

fn available(tubs: [Tub], name: Str, span: Span, named: [Tub]) -> Weight {
  tubs.sum(tub => if tub.name == name and will_do(tub, span, named) { tub.grams } else { 0 })
}
