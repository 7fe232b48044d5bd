import ./book_file
import ./helpers { closed, january, kitchen_after }

const tarts = """
  recipe dough
    batch 1 kg
    rests 4 nights
    keeps 7 days
    freezes 30 days
    thaws overnight
  recipe shells
    batch 200 g
    keeps 2 days
    200 g dough
  recipe glaze
    batch 100 g
    keeps 2 days
  dessert tart
    20 g shells
    5 g glaze
  """

test "the tubs are traced to the plate, through the freezer and around closed days" {
  book = book_file.parse(tarts)
  fridge = "found 300 g dough, made 2027-01-03\n"
  freezer = "found 500 g dough, made 2027-01-01, frozen 2027-01-05\n"
  (lines, day, portions) = each(
    (fridge, 10, 10.0),
    (fridge, 11, 0.0),
    (freezer, 9, 0.0),
    (freezer + fridge, 10, 30.0),
    (freezer + closed(9, 9), 10, 0.0),
  )
  kitchen = kitchen_after(book, [(8, lines)])
  var reach = Reach(book, kitchen.calendar(book), kitchen.tubs, january(9))
  expect reach.most_portions(Order { day: january(day), dessert: "tart", portions: 99 }) == portions
}

test "only what can't be made from scratch is scarce" {
  book = book_file.parse(tarts)
  kitchen = kitchen_after(book, [(8, "found 300 g dough, made 2027-01-03")])
  var reach = Reach(book, kitchen.calendar(book), kitchen.tubs, january(9))
  order = Order { day: january(10), dessert: "tart", portions: 1 }
  expect reach.scarce_components(order) == Set.of(["shells", "dough"])
  expect reach.scarce_components(Order { ..order, day: january(13) }).is_empty()
  expect reach.most_portions(Order { ..order, day: january(13) }) == F64.infinity()
}
