// A cook who works at random from the ledger is a witness to what the tubs can serve. The list has
// to do at least as well as any of the cook's tries.
import random { Rng }
import ./book { Book }
import ./book_file
import ./bookings { Order }
import ./cook
import ./helpers { january }
import ./ledger { Entry, Ledger }
import ./planner { Outlook }
import ./schedule
import ./situation { Situation }
import ./station { Station, trade_text }
import ./units { Day }
import ./usual { Weekday }

const days_worked = 8

// The first recipes rest for long, so that most of what's served depends on the tubs on record.
fn new_book(edit rng: Rng) -> Book {
  recipe_count = 2 + rng.below(4)
  var text = ""
  for number in 0..recipe_count {
    rests = if number == 0 or rng.chance(0.1) { 2 + rng.below(10) } else { rng.below(3) / 2 }
    text += "recipe r{number}\nbatch {100 * (1 + rng.below(5))} g\nrests {rests} nights\n"
    text += "keeps {rests + 2 + rng.below(5)} days\n{new_ingredients(number, 50, edit rng)}"
    if rests < 2 and rng.chance(0.3) { text += "inherits dates\n" }
    if rng.chance(0.6) {
      text += "freezes {5 + rng.below(20)} days\nthaws {rng.below(3)} nights\n"
    }
  }

  for number in 0..1 + rng.below(3) {
    text += "dessert d{number}\nsells 20%\n{new_ingredients(recipe_count, 15, edit rng)}"
  }

  for weekday in Weekday.all {
    if rng.chance(0.2) { text += "usual {weekday.name} {trade_text(rng.below(20))}\n" }
  }

  // Draws again if a recipe would always expire before it's ready.
  book_file.parse(text) catch _ { new_book(edit rng) }
}

fn new_ingredients(choices: Int, step: Int, edit rng: Rng) -> Text {
  var text = ""
  for number in 0..choices {
    if rng.chance(if number == choices - 1 { 0.8 } else { 0.35 }) {
      text += "{step * (1 + rng.below(5))} g r{number}\n"
    }
  }

  text
}

// Returns a kitchen on the night of January 20, and its bookings in the order that they have call.
fn booked_station(edit rng: Rng) -> (Station, List<Order>) {
  var station = Station(new_book(edit rng), january(20))
  for _ in 0..3 + rng.below(6) { _ = station.enter(new_tub(station.book, edit rng)) }
  for _ in 0..rng.below(3) {
    first = january(21 + rng.below(days_worked))
    for day in first..=first + rng.below(3) { expect station.enter(:expected(day, none)) }
  }

  var orders = List<Order>()
  for day in january(21)..january(21 + days_worked) {
    for dessert in station.book.desserts.keys() {
      if rng.chance(0.75) { continue }
      portions = 1 + rng.below(1 + rng.below(40))
      if station.enter(:preorder(day, dessert, portions)) {
        orders.push(Order { day, dessert, portions })
      }
    }
  }

  (station, orders)
}

fn new_tub(book: Book, edit rng: Rng) -> Entry {
  recipe = book.recipes["r{if rng.chance(0.6) { 0 } else { rng.below(book.recipes.size) }}"]
  ready = january(22) - rng.below(recipe.keeps - recipe.rests + 1)
  made = min(ready - recipe.rests, january(20))
  frozen: Day? = if recipe.freezing is not none and rng.chance(0.5) {
    min(ready, january(20))
  } else {
    none
  }

  use_by: Day? = if recipe.inherits_dates { january(21 + rng.below(9)) } else { none }
  :found(recipe.name, 500 * (1 + rng.below(12)), made, frozen, use_by)
}

// Enters the line if the ledger accepts it.
fn try_line(edit ledger: Ledger, book: Book, entry: Entry) -> Bool {
  var after = copy ledger
  after.enter(book, entry) catch _ { return false }
  ledger = after
  true
}

// Returns the portions that were served of each order.
fn improvise(take ledger: Ledger, book: Book, orders: [Order], edit rng: Rng) -> List<Int> {
  var served = List<Int>()
  for _ in 0..days_worked {
    ledger.pass_night()
    if not ledger.is_open(book, ledger.today) { continue }

    for edit jar in ledger.jars {
      if jar.history is :frozen and rng.chance(0.3) { jar.history = :thawed }
    }

    for name in book.recipes.keys() {
      var batches = if rng.chance(0.5) { 0 } else { 1 + rng.below(1 + rng.below(12)) }
      while batches > 0
          and not try_line(edit ledger, book, :made(name, :batches(batches), [], none)) {
        batches -= 1
      }
    }

    for order in orders.filter(each => each.day == ledger.today) {
      var portions = 0
      while portions < order.portions
          and try_line(edit ledger, book, :served(order.dessert, 1, [])) {
        portions += 1
      }

      served.push(portions)
    }
  }

  served
}

fn planned(outlook: Outlook, order: Order) -> Int {
  short = outlook.shortages.first_where(
    each => each.order.day == order.day and each.order.dessert == order.dessert
  )
  min(short?.planned else order.portions, order.portions)
}

test "no booked portion is short if a cook could serve it, and all that come before it" {
  var rng = random.new(each(0..600))
  (Station { book, kitchen, ledger }, orders) = booked_station(edit rng)
  outlook = planner.look_ahead(book, kitchen, kitchen.tomorrow(book.usual))
  _ = cook.follow(ledger, book, outlook.plan)

  // Lists compare as words do in a dictionary, which is just how the bookings have call.
  on_the_list = orders.map(order => planned(outlook, order))
  for _ in 0..40 {
    expect on_the_list >= improvise(ledger, book, orders, edit rng)
  }
}

// The search in strides and the exact search both build on this plain way to share things out.
test "no booked portion is lost that the rules of thumb would fit in, one order at a time" {
  var rng = random.new(each(0..600))
  (Station { book, kitchen, .. }, orders) = booked_station(edit rng)
  today = kitchen.tomorrow(book.usual)
  situation = Situation(book, kitchen, today)
  var fitted = List<Order>()
  for order in orders {
    fitted.push(order)
    while schedule.bottleneck(situation, fitted.filter(each => each.portions > 0)) is not none {
      fitted[fitted.size - 1].portions -= 1
    }
  }

  outlook = planner.look_ahead(book, kitchen, today)
  expect orders.map(order => planned(outlook, order)) >= fitted.map(order => order.portions)
}
