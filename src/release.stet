// Takes some orders out of a plan, and finds what their going would free.
import ./book { Ingredient }
import ./bookings { Order }
import ./fixed_work { FixedWork }
import ./plan { Plan }
import ./reach { Reach }
import ./shelf { Draw }
import ./span { Span }
import ./tub { Tub }
import ./units { Day, Weight, batches_for }

// `work` is all that the other orders depend on, and `spare` is what it leaves in the tubs.
pub data Released { work: FixedWork, spare: List<Tub> }

// What the other orders take from a tub, and the day that it has to last through for them.
data Taken { grams: Weight = 0, through: Day = 0 }

// The other orders keep the tubs that they had, but only for their scarce needs. `tubs` are those
// that the plan started from.
pub fn release(edit reach: Reach, tubs: [Tub], plan: Plan, orders: [Order]) -> Released {
  book = reach.book
  var freed = Map<(Day, Text), Int>()
  for order in orders {
    freed.get_or_insert((order.day, order.dessert), 0) += order.portions
  }

  var released = Released { work: FixedWork {}, spare: tubs }
  var taken = List.filled(plan.tubs.size, Taken {})
  for step in reverse plan.steps {
    match step.task {
      :serve(dessert, portions) => {
        kept = portions - (freed.get((step.day, dessert)) else 0)
        span = Span.on(step.day)
        wanted = reach.scarce(book.desserts[dessert].ingredients_for(kept), span)
        keep_drawing(wanted, span, step.draws, plan.tubs, edit taken)
      }
      :thaw(at) => if taken[at].grams > 0 {
        released.work.thaws[tubs[at].number] = step.day
        released.spare[at].thaw(step.day)
      }
      :make(at, _) => if taken[at].grams > 0 {
        recipe = book.recipes[plan.tubs[at].name]
        batches = batches_for(taken[at].grams, recipe.batch)
        grams = units.scale(recipe.batch, batches)
        span = Span { day: step.day, through: taken[at].through }.for_ingredients(recipe, step.day)
        released.work.add_mix(recipe.name, span, batches)

        var rest = Tub(tub.unnumbered, recipe, grams - taken[at].grams, step.day, [])
        if recipe.inherits_dates { rest.inherit(span.through) }
        released.spare.push(rest)
        wanted = reach.scarce(recipe.ingredients_for(grams), span)
        keep_drawing(wanted, span, step.draws, plan.tubs, edit taken)
      }
    }
  }

  for at in 0..tubs.size { released.spare[at].grams -= taken[at].grams }
  released.spare.retain(tub => tub.grams > 0)
  released
}

// Takes what a step still wants from the tubs that it drew on before.
fn keep_drawing(wanted: [Ingredient], span: Span, draws: [Draw], tubs: [Tub], edit taken: [Taken]) {
  for ingredient in wanted {
    var missing = ingredient.grams
    for draw in draws {
      if missing == 0 or tubs[draw.at].name != ingredient.name { continue }
      grams = min(missing, draw.grams)
      missing -= grams
      taken[draw.at].grams += grams
      taken[draw.at].through = max(taken[draw.at].through, span.through)
    }
  }
}
