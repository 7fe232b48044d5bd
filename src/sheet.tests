import random
import ./helpers { example_book, january, kitchen_after }
import ./night
import ./random_kitchen

test "the sheet has the day's work, in the words of an entry" {
  book = example_book()
  kitchen = kitchen_after(book, [
    (6, "made 1 batch pastry cream\nmade 1 batch praline\nmade 1 batch puff pastry"),
    (8, "froze 500 g of #3\nbooked 2027-01-10 2 millefeuille\nbooked 2027-01-11 2 millefeuille"),
  ])
  expect draft(book, planner.look_ahead(book, kitchen, january(10))) == """
    night 2027-01-10
    # This is what was planned. Change it to what happened, and add any new bookings.
    tossed #1
    thawed #4
    made 1 batch pastry cream
    made 1 batch praline diplomat, from new pastry cream, from #2
    made 1 batch chocolate sauce
    served 2 millefeuille

    """
}

test "a chef who follows the list can enter each night" {
  var rng = random.new(each(0..1000))
  book = random_kitchen.new_book(edit rng)
  var kitchen = random_kitchen.new_kitchen(book, edit rng)
  for _ in 0..7 {
    outlook = planner.look_ahead(book, kitchen, kitchen.night + 1)
    kitchen = night.enter(kitchen, book, draft(book, outlook))
  }
}
