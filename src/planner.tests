import random
import ./book { Ingredient }
import ./book_file
import ./bookings { Booking }
import ./books { Tarts, cherry_recipes }
import ./cook
import ./helpers { closed, example_book, january, kitchen_after }
import ./ledger { Ledger }
import ./plan { Step }
import ./random_kitchen
import ./night
import ./schedule
import ./sheet
import ./station { Station }

test "what can't be ready is reported, and nothing is made for those portions" {
  book = example_book()
  kitchen = kitchen_after(book, [
    (7, "made 300 g puff pastry"),
    (
      9,
      "booked 2027-01-10 30 millefeuille\nbooked 2027-01-11 2 millefeuille\nbooked 2027-01-12 5 millefeuille",
    ),
  ])
  outlook = look_ahead(book, kitchen, january(10))
  expect outlook.shortages.map(short => (short.order.day, short.planned))
    == [(january(10), 4), (january(11), 0)]
  expect outlook.shortages.all(short => short.cause == :too_late("puff pastry"))
  expect cook.portions_served(outlook.plan, january(12), "millefeuille") == 5
  expect outlook.plan.steps.all(step => if step.task is :make(_, batches) {
    batches == 1
  } else {
    true
  })
}

// A batch of dough is good for one day, and is enough for ten tarts.
const fleeting_dough = Tarts { dough_batch: 200, dough_keeps: 3 }

test "shells from the freezer still count when more are baked early" {
  book = fleeting_dough.book()
  kitchen = kitchen_after(book, [
    (5, "found 200 g shells, made 2027-01-05\nfroze #1"),
    (8, "made 1 batch dough\nbooked 2027-01-11 20 tart"),
  ])
  outlook = look_ahead(book, kitchen, january(10))
  expect outlook.shortages == []
  expect outlook.plan.steps_on(january(10)).map(step => step.task) == [:thaw(0), :make(2, 1)]
}

test "shells are baked on two days if each day has dough for only some of them" {
  book = fleeting_dough.book()
  kitchen = kitchen_after(book, [
    (8, "made 1 batch dough"),
    (9, "made 1 batch dough\nbooked 2027-01-11 20 tart"),
  ])
  expect look_ahead(book, kitchen, january(10)).plan.steps.map(step => (step.day, step.task))
    == [(january(10), :make(2, 1)), (january(11), :make(3, 1)), (january(11), :serve("tart", 20))]
}

test "a preorder whose dessert has left the menu is reported, until it's canceled" {
  kitchen = kitchen_after(example_book(), [(9, "booked 2027-01-12 5 millefeuille")])
  book = book_file.parse("")
  expect look_ahead(book, kitchen, january(10)).shortages.map(short => short.cause)
    == [:off_the_menu]
  canceled = night.enter(kitchen, book, "night 2027-01-10\nbooked 2027-01-12 0 millefeuille")
  expect look_ahead(book, canceled, january(11)).shortages == []
}

test "a booking beyond the week is planned if its work starts within it" {
  book = book_file.parse(
    "recipe fruit\nbatch 1 kg\nrests 30 days\nkeeps 90 days\ndessert cake\n1 g fruit"
  )
  kitchen = kitchen_after(book, [(1, "booked 2027-02-07 1 cake\nbooked 2999-12-31 1 cake")])
  expect look_ahead(book, kitchen, january(2)).plan.steps.map(step => step.day)
    == [january(8), january(38)]
}

test "a booking beyond the week is planned once a frozen tub would have to come out within it" {
  book = book_file.parse(
    "recipe base\nbatch 1 kg\nkeeps 7 days\nfreezes 60 days\nthaws 4 nights\n"
      + "recipe sponge\nbatch 100 g\nrests overnight\nkeeps 3 days\n100 g base\n"
      + "dessert cake\n100 g sponge"
  )
  kitchen = kitchen_after(book, [(1, "made 1 batch base\nfroze #1\nbooked 2027-01-14 1 cake")])
  expect look_ahead(book, kitchen, january(2)).plan.steps == []
  expect look_ahead(book, kitchen, january(3)).plan.steps.map(step => (step.day, step.task))
    == [(january(9), :thaw(0)), (january(13), :make(1, 1)), (january(14), :serve("cake", 1))]
}

test "a booking after a long closure is planned once its work falls within the week" {
  book = Tarts { dough_rests: 10, dough_keeps: 11, shells_keep: 90 }.book()
  kitchen = kitchen_after(book, [(1, "{closed(20, 59)}booked 2027-03-05 1 tart")])
  expect look_ahead(book, kitchen, january(2)).plan.steps == []
  expect look_ahead(book, kitchen, january(3)).plan.steps.map(step => (step.day, step.task))
    == [(january(9), :make(0, 1)), (january(19), :make(1, 1)), (january(64), :serve("tart", 1))]
}

test "the freezer isn't emptied to save a batch if a booking after a closure depends on it" {
  book = example_book()
  lines = "found 1 kg puff pastry, made 2027-01-01, frozen 2027-01-03\n"
    + "booked 2027-01-06 2 millefeuille\n{closed(30, 39)}"
  (later, thaw_day) = each(("", 5), ("booked 2027-02-10 2 millefeuille", 40))
  outlook = look_ahead(book, kitchen_after(book, [(3, lines + later)]), january(4))
  expect outlook.shortages == []
  expect outlook.plan.steps.filter(step => step.task is :thaw(_)).map(step => step.day)
    == [january(thaw_day)]
}

fn nights_from_scratch(book: Book, ingredients: [Ingredient]) -> Int {
  var nights = 0
  for ingredient in ingredients {
    recipe = book.recipes.get(ingredient.name) else continue
    nights = max(nights, recipe.rests + nights_from_scratch(book, recipe.ingredients))
  }

  nights
}

test "a cook can follow the plan, and every portion is planned or reported" {
  var rng = random.new(each(0..400))
  Station { book, kitchen, ledger } = random_kitchen.new_station(edit rng)
  today = kitchen.night + 1
  outlook = look_ahead(book, kitchen, today)
  expect outlook.plan.steps.all(step => step.day >= today)
  _ = cook.follow(ledger, book, outlook.plan)

  for day in today..=january(20) {
    for name, dessert in book.desserts {
      due = ledger.portions_due(book, day, name, today)
      short = outlook.shortages
        .filter(each => each.order.day == day and each.order.dessert == name)
        .sum(each => each.order.portions - each.planned)
      expect cook.portions_served(outlook.plan, day, name) + short == due
      if day >= today + nights_from_scratch(book, dessert.ingredients) { expect short == 0 }
    }
  }
}

test "a cook can follow the plan without coming in on a closed day" {
  var rng = random.new(each(0..400))
  Station { book, kitchen, ledger } = random_kitchen.new_trading_station(edit rng)
  _ = cook.follow(ledger, book, look_ahead(book, kitchen, kitchen.night + 1).plan)
}

test "no portion is short if it could be made from scratch on the open days" {
  var rng = random.new(each(0..400))
  Station { book, kitchen, ledger } = random_kitchen.new_trading_station(edit rng)
  today = kitchen.tomorrow(book.usual)
  for short in look_ahead(book, kitchen, today).shortages {
    Order { day, dessert, .. } = short.order
    expect not ledger.could_make(book, book.desserts[dessert].ingredients, today, day, day)
  }
}

test "the usual trade never costs a booked portion" {
  var rng = random.new(each(0..400))
  Station { book, kitchen, ledger } = random_kitchen.new_trading_station(edit rng)
  today = kitchen.tomorrow(book.usual)
  busy = look_ahead(book, kitchen, today).plan

  // This is the same kitchen, with nobody expected who hasn't booked.
  var no_walk_ins = copy kitchen
  for day in today..today + 120 {
    if ledger.is_open(book, day) {
      no_walk_ins.bookings.get_or_insert(day, Booking {}).expected = :covers(0)
    }
  }

  for step in look_ahead(book, no_walk_ins, today).plan.steps {
    :serve(name, portions) = step.task else continue
    expect cook.portions_served(busy, step.day, name) >= portions
  }
}

test "booked portions come first, even on a later day, and a day's dessert has one shortage" {
  book =
    book_file.parse("usual sunday 20 covers\nusual monday 20 covers\n{helpers.example_recipes}")
  kitchen = kitchen_after(example_book(), [
    (7, "made 350 g puff pastry"),
    (9, "booked 2027-01-10 5 covers\nbooked 2027-01-11 3 millefeuille"),
  ])
  expect look_ahead(book, kitchen, january(10)).shortages
      .filter(short => short.order.dessert == "millefeuille")
      .map(short => (short.order.day, short.planned, short.order.portions, short.booked))
    == [(january(10), 2, 4, 1), (january(11), 3, 7, 3)]
}

// There's no time to make more dough, and each 100 g of it makes one tart.
fn tart_book(edit rng: random.Rng) -> Book {
  freezes = 3 + rng.below(9)
  thaws = rng.below(3)
  shells_rest = rng.below(3)
  Tarts {
    dough_batch: 100,
    dough_rests: 6,
    dough_keeps: 9 + rng.below(2),
    shells_batch: 100,
    shells_rest,
    shells_keep: shells_rest + 1 + rng.below(5),
    shells_inherit: rng.chance(0.2),
    freezes,
    thaws,
    portion: 100,
  }.book()
}

// Tries thawing the jar on each day, and baking it on each day if it's dough.
fn could_reach_the_plate(morning: Ledger, book: Book, at: Size, service: Day) -> Bool {
  for thaw_on in morning.today..=service {
    for bake_on in morning.today..=service {
      var ledger = copy morning, held = at
      loop {
        if ledger.today == thaw_on and ledger.jars[at].history is :frozen { ledger.thaw(at) }
        jar = copy ledger.jars[at]
        if ledger.today == bake_on and jar.name == "dough" and jar.is_usable(bake_on) {
          held = ledger.fill(book.recipes["shells"], jar.weight, [jar])
        }

        if ledger.today == service { break }
        ledger.pass_night()
      }

      if ledger.jars[held].name == "shells" and ledger.jars[held].is_usable(service) { return true }
    }
  }

  false
}

test "every tub that could reach the plate is counted before a portion is called short" {
  var rng = random.new(each(0..2000))
  var station = Station(tart_book(edit rng), january(9))
  for name in ["dough", "dough", "dough", "dough", "shells", "shells", "shells"] {
    made = january(9) - rng.below(station.book.recipes[name].keeps)
    frozen: Day? = if rng.chance(0.4) { min(made + rng.below(9), january(9)) } else { none }
    use_by: Day? = if station.book.recipes[name].inherits_dates {
      january(10 + rng.below(6))
    } else {
      none
    }

    // What would expire before it has rested can't have been frozen.
    rested = made + station.book.recipes[name].rests
    expect station.enter(:found(name, 1000 + 1000 * rng.below(3), made, frozen, use_by))
      == (frozen is none or rested <= (use_by else rested))
  }

  service = january(10 + rng.below(5))
  expect station.enter(:preorder(service, "tart", 20))
  station.ledger.pass_night()
  Station { book, kitchen, ledger } = station

  var possible = 0
  for at, jar in ledger.jars {
    if could_reach_the_plate(ledger, book, at, service) { possible += jar.weight / 1000 }
  }

  plan = look_ahead(book, kitchen, ledger.today).plan
  _ = cook.follow(ledger, book, plan)
  expect cook.portions_served(plan, service, "tart") == possible
}

test "no batch is made and no tub is thawed for nothing" {
  var rng = random.new(each(0..400))
  Station { book, kitchen, .. } = if each(false, true) {
    random_kitchen.new_trading_station(edit rng)
  } else {
    random_kitchen.new_station(edit rng)
  }

  plan = look_ahead(book, kitchen, kitchen.night + 1).plan
  for step in plan.steps {
    if step.task is :make(at, _) {
      expect plan.tubs[at].grams < book.recipes[plan.tubs[at].name].batch
    }

    if step.task is :thaw(at) { expect plan.tubs[at].grams < plan.filled[at] }
  }
}

fn work_before(end: Day, plan: Plan) -> List<Step> { plan.steps.filter(step => step.day < end) }

test "planning the later bookings too wouldn't change the week that's shown" {
  var rng = random.new(each(0..400))
  Station { book, kitchen, .. } = random_kitchen.new_station(edit rng)
  today = kitchen.night + 1
  outlook = look_ahead(book, kitchen, today)
  var orders = bookings.orders(kitchen.bookings, book)
  for edit order in orders {
    if outlook.shortages.first_where(each => each.order == order) is some(short) {
      order.portions = short.planned
    }
  }

  orders.retain(order => order.portions > 0)
  whole = schedule.plan_all(Situation(book, kitchen, today), orders)
  expect work_before(today + 7, outlook.plan) == work_before(today + 7, whole)
}

// Enters each day's sheet up to the `last`, and returns what was served on that day.
fn served_after_following(recipes: Str, first: Int, lines: Str, last: Int, dessert: Str) -> Int {
  book = book_file.parse(recipes)
  var kitchen = night.enter(none, book, "night {units.date_text(january(first))}\n{lines}")
  loop {
    outlook = look_ahead(book, kitchen, kitchen.tomorrow(book.usual))
    if outlook.today == january(last) {
      return cook.portions_served(outlook.plan, outlook.today, dessert)
    }

    kitchen = night.enter(kitchen, book, sheet.draft(book, outlook))
  }
}

test "a booking made in good time is served by a chef who follows the lists around a closure" {
  lines = "{closed(5, 6)}booked 2027-01-12 12 slice"
  expect served_after_following(cherry_recipes, 1, lines, 12, "slice") == 12
}

test "a walk-in doesn't cost a booking the dough that's both on its plate and in its crumble" {
  recipes =
    "recipe dough\nbatch 1 kg\nrests 2 nights\nkeeps 3 days\nfreezes 30 days\nthaws 0 nights\n"
      + "recipe crumble\nbatch 200 g\nkeeps 14 days\n200 g dough\n"
      + "dessert tart\nsells 10%\n50 g crumble\n50 g dough\nusual tuesday closed\n"
      + each("", "usual friday 10 covers")
  lines = "found 150 g dough, made 2027-01-06, frozen 2027-01-07\n"
    + "booked 2027-01-17 1 tart\nbooked 2027-01-21 14 tart"
  expect served_after_following(recipes, 8, lines, 21, "tart") == 3
}

test "a booking that can be made from scratch isn't short for sharing a mix with one that can't" {
  book = book_file.parse(
    "recipe puree\nbatch 200 g\nrests overnight\nkeeps 3 days\n"
      + "recipe jelly\nbatch 1 kg\nrests 5 nights\nkeeps 60 days\n800 g puree\n"
      + "recipe mousse\nbatch 1 kg\nkeeps 14 days\ninherits dates\n500 g puree\n800 g jelly\n"
      + "dessert verrine\n20 g mousse"
  )
  lines = "made 8 batches puree\n{closed(10, 11)}{closed(13, 13)}"
    + "booked 2027-01-15 6 verrine\nbooked 2027-01-17 6 verrine\n"
    + "booked 2027-01-18 4 verrine\nbooked 2027-01-21 2 verrine"
  expect look_ahead(book, kitchen_after(book, [(8, lines)]), january(9)).shortages == []
}

test "thousands of spare batches of something tiny are dropped without overflowing the stack" {
  book = book_file.parse(
    "recipe base\nbatch 100 kg\nrests 8 nights\nkeeps 10 days\nfreezes 56 days\nthaws 0 nights\n"
      + "recipe drop\nbatch 0.4 g\nrests overnight\nkeeps 5 days\n80 g base\n"
      + "recipe syrup\nbatch 400 g\nkeeps 4 days\n40 g drop\n"
      + "recipe block\nbatch 200 kg\nkeeps 46 days\nfreezes 57 days\nthaws overnight\n120 kg base\n"
      + "dessert slab\nsells 30%\n70 kg block\n10 g base\n60 g syrup\n"
      + "recipe jelly\nbatch 18850 g\nkeeps 3 days\ninherits dates\n4524 g drop\n40 g syrup\n"
      + "dessert cup\nsells 8%\n80 g jelly\n0.4 g base\n"
      + "usual monday 21 covers\nusual wednesday 3 covers\nusual thursday 7 covers\n"
      + "usual sunday 16 covers"
  )
  kitchen = night.enter(none, book, """
    night 2027-01-08
    found 150 g base, made 2027-01-01, frozen 2027-01-08
    found 115000 kg base, made 2027-01-02
    booked 2027-01-12 40000 cup
    booked 2027-01-15 21 cup
    booked 2027-01-17 12 cup
    booked 2027-01-18 25 cup
    booked 2027-01-19 10 covers
    booked 2027-01-22 15 cup
    booked 2027-01-25 26 covers
    booked 2027-01-26 7 slab
    booked 2027-01-26 1 cup
    """)
  plan = look_ahead(book, kitchen, january(9)).plan
  for step in plan.steps {
    :make(at, _) = step.task else continue
    expect plan.tubs[at].grams < book.recipes[plan.tubs[at].name].batch
  }
}
