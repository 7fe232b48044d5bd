import random
import ./book { Ingredient }
import ./book_file
import ./helpers { example_book, january, kitchen_after }
import ./random_kitchen
import ./night
import ./station { Station }

fn served(plan: Plan, day: Day, name: Str) -> Int {
  plan.steps.sum(
    step => if step.day == day and step.task is :serve(dessert, portions) and dessert == name {
      portions
    } else {
      0
    }
  )
}

test "what can't be ready is reported, and nothing is made for those portions" {
  book = example_book()
  kitchen = kitchen_after(book, [
    (7, "made 300 g puff pastry"),
    (
      9,
      "booked 2027-01-10 30 millefeuille\nbooked 2027-01-11 2 millefeuille\nbooked 2027-01-12 5 millefeuille",
    ),
  ])
  outlook = look_ahead(book, kitchen, january(10))
  expect outlook.shortages.map(short => (short.order.day, short.planned))
    == [(january(10), 4), (january(11), 0)]
  expect outlook.shortages.all(short => short.cause == :too_late("puff pastry"))
  expect served(outlook.plan, january(12), "millefeuille") == 5
  expect outlook.plan.steps.all(step => if step.task is :make(_, batches) {
    batches == 1
  } else {
    true
  })
}

test "a preorder whose dessert has left the menu is reported, until it's canceled" {
  kitchen = kitchen_after(example_book(), [(9, "booked 2027-01-12 5 millefeuille")])
  book = book_file.parse("")
  expect look_ahead(book, kitchen, january(10)).shortages.map(short => short.cause)
    == [:off_the_menu]
  canceled = night.enter(kitchen, book, "night 2027-01-10\nbooked 2027-01-12 0 millefeuille")
  expect look_ahead(book, canceled, january(11)).shortages == []
}

test "a booking beyond the week is planned if its work starts within it" {
  book = book_file.parse(
    "recipe fruit\nbatch 1 kg\nrests 30 days\nkeeps 90 days\ndessert cake\n1 g fruit"
  )
  kitchen = kitchen_after(book, [(1, "booked 2027-02-07 1 cake\nbooked 2999-12-31 1 cake")])
  expect look_ahead(book, kitchen, january(2)).plan.steps.map(step => step.day)
    == [january(8), january(38)]
}

// A tub as a cook sees it, with its weight in tenths of a gram.
data ModelTub { name: Text, left: Int, ready: Day, use_by: Day, is_frozen: Bool }

// Works through the plan as a cook would, with none of the planner's code, and checks each step.
fn cook(book: Book, kitchen: Kitchen, plan: Plan, today: Day) {
  var fridge = kitchen.tubs.map(tub => ModelTub {
    name: tub.name,
    left: tub.grams.units,
    ready: tub.ready,
    use_by: tub.use_by,
    is_frozen: tub.state is :frozen(_),
  })

  var day = today
  for step in plan.steps {
    expect step.day >= day
    day = step.day

    var bowl = Map<Text, Int>()
    for draw in step.draws {
      edit tub = fridge[draw.at]
      tub.left -= draw.grams.units
      expect tub.left >= 0 and tub.ready <= day <= tub.use_by and not tub.is_frozen
      bowl.get_or_insert(tub.name, 0) += draw.grams.units
    }

    match step.task {
      :serve(name, portions) => expect bowl == called_for(book.desserts[name].ingredients, portions)
      :thaw(at) => {
        :frozen(paused) = kitchen.tubs[at].state else panic("it wasn't frozen")
        expect fridge[at].is_frozen
        ready = day + paused.wait
        fridge[at] = ModelTub {
          ..fridge[at],
          ready,
          use_by: min(fridge[at].use_by, ready + paused.life),
          is_frozen: false,
        }
      }
      :make(at, batches) => {
        recipe = book.recipes[plan.tubs[at].name]
        expect at == fridge.size and batches > 0 and bowl == called_for(recipe.ingredients, batches)
        var use_by = day + recipe.keeps - 1
        for draw in step.draws {
          if recipe.inherits_dates { use_by = min(use_by, fridge[draw.at].use_by) }
        }

        fridge.push(ModelTub {
          name: recipe.name,
          left: batches * recipe.batch.units,
          ready: day + recipe.rests,
          use_by,
          is_frozen: false,
        })
      }
    }
  }

  expect fridge.map(tub => (tub.left, tub.ready, tub.use_by))
    == plan.tubs.map(tub => (tub.grams.units, tub.ready, tub.use_by))
}

fn called_for(ingredients: [Ingredient], times: Int) -> Map<Text, Int> {
  Map.of(
    ingredients.filter(each => each.name != "sugar"),
    each => (each.name, each.grams.units * times),
  )
}

fn nights_from_scratch(book: Book, ingredients: [Ingredient]) -> Int {
  var nights = 0
  for ingredient in ingredients {
    recipe = book.recipes.get(ingredient.name) else continue
    nights = max(nights, recipe.rests + nights_from_scratch(book, recipe.ingredients))
  }

  nights
}

test "a cook can follow the plan, and every portion is planned or reported" {
  var rng = random.new(each(0..400))
  Station { book, kitchen, .. } = random_kitchen.new_station(edit rng)
  today = kitchen.night + 1
  outlook = look_ahead(book, kitchen, today)
  cook(book, kitchen, outlook.plan, today)

  for day, booking in kitchen.bookings {
    for name, dessert in book.desserts {
      wanted = (booking.covers * dessert.sells + 99) / 100 + (booking.preorders.get(name) else 0)
      short = outlook.shortages
        .filter(each => each.order.day == day and each.order.dessert == name)
        .sum(each => each.order.portions - each.planned)
      expect served(outlook.plan, day, name) + short == wanted
      if day >= today + nights_from_scratch(book, dessert.ingredients) { expect short == 0 }
    }
  }
}

test "no batch is made and no tub is thawed for nothing" {
  var rng = random.new(each(0..400))
  Station { book, kitchen, .. } = random_kitchen.new_station(edit rng)
  plan = look_ahead(book, kitchen, kitchen.night + 1).plan
  for step in plan.steps {
    if step.task is :make(at, _) {
      expect plan.tubs[at].grams < book.recipes[plan.tubs[at].name].batch
    }

    if step.task is :thaw(at) { expect plan.tubs[at].grams < plan.filled[at] }
  }
}
