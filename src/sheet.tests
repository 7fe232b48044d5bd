import random
import ./book_file
import ./bookings { Order }
import ./cook
import ./helpers { example_book, january, kitchen_after }
import ./night
import ./random_kitchen

test "the sheet has the day's work, in the words of an entry" {
  book = example_book()
  kitchen = kitchen_after(book, [
    (6, "made 1 batch pastry cream\nmade 1 batch praline\nmade 1 batch puff pastry"),
    (8, "froze 500 g of #3\nbooked 2027-01-10 2 millefeuille\nbooked 2027-01-11 2 millefeuille"),
  ])
  expect draft(book, planner.look_ahead(book, kitchen, january(10))) == """
    night 2027-01-10
    # This is what was planned. Change it to what happened, and add any new bookings.
    tossed #1
    thawed #4
    made 1 batch pastry cream
    made 1 batch praline diplomat, from new pastry cream, from #2
    made 1 batch chocolate sauce
    served 2 millefeuille

    """
}

fn portions_short(outlook: Outlook) -> Int {
  outlook.shortages.sum(short => short.order.portions - short.planned)
}

test "a chef who follows the list can enter each night, and gets no late surprise" {
  var rng = random.new(each(0..1000))
  station = random_kitchen.new_station(edit rng)
  book = station.book
  var kitchen = station.kitchen, was_all_planned = false
  for _ in 6..=20 {
    outlook = planner.look_ahead(book, kitchen, kitchen.night + 1)
    if was_all_planned { expect portions_short(outlook) == 0 }
    was_all_planned = outlook.shortages.all(short => short.order.day == outlook.today)
    kitchen = night.enter(kitchen, book, draft(book, outlook))
  }
}

test "with a usual week and closures, what one list plans is still planned by the next" {
  var rng = random.new(each(0..400))
  station = random_kitchen.new_trading_station(edit rng)
  book = station.book
  var kitchen = station.kitchen
  var outlook = planner.look_ahead(book, kitchen, kitchen.tomorrow(book.usual))
  for _ in 0..10 {
    kitchen = night.enter(kitchen, book, draft(book, outlook))
    next = planner.look_ahead(book, kitchen, kitchen.tomorrow(book.usual))
    for short in next.shortages {
      Order { day, dessert, .. } = short.order
      expect short.planned >= cook.portions_served(outlook.plan, day, dessert)

      // Nor is anything short that could have been made if it had been seen in time.
      plate = book.desserts[dessert].ingredients
      expect not station.ledger.could_make(book, plate, station.kitchen.night + 1, day, day)
    }

    outlook = next
  }
}

// The search mixes a mousse for the 14th a day early, which calls for more base on the 12th.
test "a booking beyond the week can add to a day that was shown, and is still met" {
  book = book_file.parse("""
    recipe cream
      batch 300 g
      keeps 2 days
    recipe base
      batch 100 g
      keeps 6 days
      rests overnight
    recipe mousse
      batch 400 g
      keeps 5 days
      inherits dates
      50 g base
    recipe foam
      batch 100 g
      keeps 1 day
      20 g mousse
    recipe ganache
      batch 300 g
      keeps 6 days
      rests overnight
      inherits dates
      50 g cream
      60 g base
    dessert gateau
      60 g cream
      10 g base
      20 g mousse
      20 g ganache
    dessert cup
      20 g cream
      60 g mousse
    dessert verrine
      10 g cream
      60 g mousse
      10 g foam
    """)
  entry = """
    made 1 batch base
    booked 2027-01-07 5 verrine
    booked 2027-01-09 4 gateau
    booked 2027-01-10 2 gateau
    booked 2027-01-10 1 cup
    booked 2027-01-10 9 verrine
    booked 2027-01-13 7 gateau
    booked 2027-01-14 7 cup
    booked 2027-01-15 4 verrine
    """
  var kitchen = kitchen_after(book, [(5, entry)]), batches_of_base = List<Int>()
  for day in 6..=15 {
    outlook = planner.look_ahead(book, kitchen, january(day))
    expect outlook.shortages.is_empty()
    for step in outlook.plan.steps_on(january(12)) {
      :make(at, batches) = step.task else continue
      if outlook.plan.tubs[at].name == "base" { batches_of_base.push(batches) }
    }

    kitchen = night.enter(kitchen, book, draft(book, outlook))
  }

  expect batches_of_base[..2] == [1, 2]
}
