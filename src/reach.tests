import ./books { Tarts }
import ./helpers { closed, january, kitchen_after }

// Dough that's started today is ready in four days. The glaze can always be made from scratch.
const tarts = Tarts {
  dough_rests: 4,
  dough_keeps: 7,
  shells_keep: 2,
  more: "5 g glaze\nrecipe glaze\nbatch 100 g\nkeeps 2 days",
}

test "the tubs are traced to the plate, through the freezer and around closed days" {
  book = tarts.book()
  fridge = "found 300 g dough, made 2027-01-03\n"
  freezer = "found 500 g dough, made 2027-01-01, frozen 2027-01-05\n"
  (lines, day, portions) = each(
    (fridge, 10, 10.0),
    (fridge, 11, 0.0),
    (freezer, 9, 0.0),
    (freezer + fridge, 10, 30.0),
    (freezer + closed(9, 9), 10, 0.0),
  )
  kitchen = kitchen_after(book, [(8, lines)])
  var reach = Reach(Situation(book, kitchen, january(9)))
  expect reach.most_portions(Order { day: january(day), dessert: "tart", portions: 99 }) == portions
}

test "only what can't be made from scratch is scarce" {
  book = tarts.book()
  kitchen = kitchen_after(book, [(8, "found 300 g dough, made 2027-01-03")])
  var reach = Reach(Situation(book, kitchen, january(9)))
  order = Order { day: january(10), dessert: "tart", portions: 1 }
  expect reach.scarce_components(order) == Set.of(["shells", "dough"])
  expect reach.scarce_components(Order { ..order, day: january(13) }).is_empty()
  expect reach.most_portions(Order { ..order, day: january(13) }) == F64.infinity()
}
