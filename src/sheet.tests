import random
import ./bookings { Order }
import ./cook
import ./helpers { example_book, january, kitchen_after }
import ./night
import ./random_kitchen

test "the sheet has the day's work, in the words of an entry" {
  book = example_book()
  kitchen = kitchen_after(book, [
    (6, "made 1 batch pastry cream\nmade 1 batch praline\nmade 1 batch puff pastry"),
    (8, "froze 500 g of #3\nbooked 2027-01-10 2 millefeuille\nbooked 2027-01-11 2 millefeuille"),
  ])
  expect draft(book, planner.look_ahead(book, kitchen, january(10))) == """
    night 2027-01-10
    # This is what was planned. Change it to what happened, and add any new bookings.
    tossed #1
    thawed #4
    made 1 batch pastry cream
    made 1 batch praline diplomat, from new pastry cream, from #2
    made 1 batch chocolate sauce
    served 2 millefeuille

    """
}

fn portions_short(outlook: Outlook) -> Int {
  outlook.shortages.sum(short => short.order.portions - short.planned)
}

test "a chef who follows the list can enter each night, and gets no late surprise" {
  var rng = random.new(each(0..1000))
  station = random_kitchen.new_station(edit rng)
  book = station.book
  var kitchen = station.kitchen, was_all_planned = false
  for _ in 6..=20 {
    outlook = planner.look_ahead(book, kitchen, kitchen.night + 1)
    if was_all_planned { expect portions_short(outlook) == 0 }
    was_all_planned = outlook.shortages.all(short => short.order.day == outlook.today)
    kitchen = night.enter(kitchen, book, draft(book, outlook))
  }
}

test "with a usual week and closures, what one list plans is still planned by the next" {
  var rng = random.new(each(0..400))
  station = random_kitchen.new_trading_station(edit rng)
  book = station.book
  var kitchen = station.kitchen
  var outlook = planner.look_ahead(book, kitchen, kitchen.tomorrow(book.usual))
  for _ in 0..10 {
    kitchen = night.enter(kitchen, book, draft(book, outlook))
    next = planner.look_ahead(book, kitchen, kitchen.tomorrow(book.usual))
    for short in next.shortages {
      Order { day, dessert, .. } = short.order
      expect short.planned >= cook.portions_served(outlook.plan, day, dessert)

      // Nor is anything short that could have been made if it had been seen in time.
      plate = book.desserts[dessert].ingredients
      expect not station.ledger.could_make(book, plate, station.kitchen.night + 1, day, day)
    }

    outlook = next
  }
}
