// Works through a plan as a cook would. The plan only says what to do and which tubs to open: what
// they hold and when they're good comes from the ledger.
import ./book { Book, Ingredient }
import ./ledger { Jar, Ledger, Tenths }
import ./plan { Plan, Step }
import ./units { Day }

// Returns the ledger after the last step. It still has the empty jars, as the plan does.
pub fn follow(take ledger: Ledger, book: Book, plan: Plan) -> Ledger {
  for step in plan.steps {
    expect step.day >= ledger.today and ledger.is_open(book, step.day)
    while ledger.today < step.day { ledger.pass_night() }
    do_step(edit ledger, book, plan, step)
  }

  expect ledger.jars.size == plan.tubs.size
  for at, jar in ledger.jars {
    tub = plan.tubs[at]
    expect (tub.name, tub.grams.units, tub.use_by)
      == (jar.name, jar.weight, jar.last_day(ledger.today))
    expect jar.history is :frozen or tub.ready == ledger.today + jar.nights_to_wait
  }

  ledger
}

pub fn do_step(edit ledger: Ledger, book: Book, plan: Plan, step: Step) {
  var bowl = Map<Text, Tenths>(), sources = List<Jar>()
  for draw in step.draws {
    taken = ledger.scoop(draw.at, draw.grams.units)
    expect taken.is_usable(ledger.today)
    bowl.get_or_insert(taken.name, 0) += taken.weight
    sources.push(taken)
  }

  match step.task {
    :serve(name, portions) =>
      expect bowl == called_for(book, book.desserts[name].ingredients, portions)
    :thaw(at) => {
      expect bowl.is_empty()
      ledger.thaw(at)
    }
    :make(at, batches) => {
      recipe = book.recipes[plan.tubs[at].name]
      expect batches > 0 and bowl == called_for(book, recipe.ingredients, batches)
      filled = ledger.fill(recipe, batches * recipe.batch.units, sources)
      expect filled == at
    }
  }
}

fn called_for(book: Book, ingredients: [Ingredient], times: Int) -> Map<Text, Tenths> {
  Map.of(
    ingredients.filter(each => book.recipes.has(each.name)),
    each => (each.name, each.grams.units * times),
  )
}

pub fn portions_served(plan: Plan, day: Day, name: Str) -> Int {
  plan.steps.sum(
    step => if step.day == day and step.task is :serve(dessert, portions) and dessert == name {
      portions
    } else {
      0
    }
  )
}
