import ./book { Book }
import ./book_file
import ./books { Tarts }
import ./helpers { closed, example_book, january, kitchen_after }
import ./span { Span }

// Plans from the morning of the 10th, and shows what's thawed and made on each day of January.
fn work(
  book: Book,
  nights: [(Int, Str)],
  orders: [(Int, Int, Str)],
  fixed: FixedWork? = none,
) -> List<Text> {
  wanted = orders.map(((day, portions, dessert)) => Order { day: january(day), dessert, portions })
  kitchen = kitchen_after(book, nights)
  plan = plan_all(Situation(book, kitchen, january(10)), wanted, fixed)
  var lines = List<Text>()
  for step in plan.steps {
    day = step.day - january(0)
    match step.task {
      :thaw(at) => lines.push("{day}: thaw #{plan.tubs[at].number}")
      :make(at, batches) => lines.push("{day}: {batches} {plan.tubs[at].name}")
      :serve(_, _) => {}
    }
  }

  lines
}

test "a dessert is followed down through its subrecipes, each started in time" {
  expect work(example_book(), [], [(13, 15, "millefeuille")]) == [
    "11: 2 puff pastry",
    "13: 1 praline",
    "13: 2 pastry cream",
    "13: 3 praline diplomat",
    "13: 1 chocolate sauce",
  ]
  expect work(example_book(), [], [(11, 1, "millefeuille")]) fails TooLate { name: "puff pastry" }
}

test "leftovers are used until they expire" {
  orders = [(11, 2, "lemon tart"), (13, 2, "lemon tart"), (14, 2, "lemon tart")]
  expect work(example_book(), [], orders)
    == ["10: 1 sweet dough", "10: 1 lemon curd", "13: 1 sweet dough"]
}

test "the fridge comes before the freezer, and the freezer before a new batch" {
  nights = [
    (1, "made 90 g sweet dough\nfroze #1"),
    (2, "made 90 g sweet dough"),
    (3, "froze #2"),
    (9, "made 90 g sweet dough\nmade 1 batch lemon curd"),
  ]
  book = example_book()
  expect work(book, nights, [(12, 2, "lemon tart")]) == []
  expect work(book, nights, [(12, 4, "lemon tart")]) == ["10: thaw #1"]
  expect work(book, nights, [(12, 6, "lemon tart")]) == ["10: thaw #1", "11: thaw #2"]

  // A batch is needed anyway, and is enough by itself.
  expect work(book, nights, [(12, 7, "lemon tart")]) == ["11: 1 sweet dough"]

  // #1 was frozen before it had rested, so it needs a night more than there is.
  expect work(book, nights, [(11, 4, "lemon tart")]) == ["10: thaw #2"]
}

test "a tub that would expire as it thaws is left in the freezer" {
  nights = [(1, "made 90 g sweet dough"), (4, "froze #1"), (9, "made 1 batch lemon curd")]
  expect work(example_book(), nights, [(12, 2, "lemon tart")]) == ["11: 1 sweet dough"]
}

const layers = """
  recipe cream
    batch 500 g
    keeps 3 days
  recipe mousse
    batch 200 g
    keeps 5 days
    inherits dates
    100 g cream
  recipe cake
    batch 100 g
    rests overnight
    keeps 5 days
    inherits dates
    100 g mousse
  dessert cup
    50 g mousse
    50 g cream
  dessert spoon
    10 g mousse
  dessert slice
    100 g cake
  """

test "needs are added up before they're rounded" {
  expect work(book_file.parse(layers), [], [(10, 2, "cup"), (11, 1, "slice")])
    == ["10: 1 cream", "10: 1 mousse", "10: 1 cake"]
}

test "leftovers that inherit an early date are made again" {
  orders = [(10, 1, "spoon"), (11, 1, "spoon")]
  book = book_file.parse(layers)
  expect work(book, [(9, "made 1 batch cream")], orders) == ["10: 1 mousse"]
  expect work(book, [(8, "made 1 batch cream")], orders)
    == ["10: 1 mousse", "11: 1 cream", "11: 1 mousse"]
}

test "cream on its last day doesn't go into tomorrow's cake, even by way of a mousse" {
  expect work(book_file.parse(layers), [(8, "made 1 batch cream")], [(11, 1, "slice")])
    == ["10: 1 cream", "10: 1 mousse", "10: 1 cake"]
}

test "shells are baked early if the dough won't last, and more can't rest in time" {
  book = Tarts { dough_rests: 4, shells_batch: 100 }.book()
  nights = [(6, "made 1 batch dough")]
  expect work(book, nights, [(12, 5, "tart")]) == ["10: 1 shells"]
  expect work(book, nights, [(10, 5, "tart"), (11, 5, "tart")]) == ["10: 2 shells"]
  expect work(book, nights, [(13, 5, "tart")]) fails TooLate { name: "dough" }
  expect work(book, nights, [(14, 5, "tart")]) == ["10: 1 dough", "14: 1 shells"]
}

// A second sponge on the 11th would use up the older syrup, but nothing would use the sponge.
test "a spare batch is dropped, even if that frees something too old for a recipe that inherits" {
  book = book_file.parse("""
    recipe syrup
      batch 100 g
      keeps 3 days
    recipe cream
      batch 400 g
      keeps 6 days
    recipe sponge
      batch 200 g
      rests overnight
      keeps 4 days
      60 g syrup
    recipe trifle
      batch 300 g
      rests overnight
      keeps 4 days
      inherits dates
      30 g syrup
      50 g cream
      60 g sponge
    dessert bowl
      60 g trifle
    """)
  expect work(book, [(8, "made 1 batch cream")], [(12, 7, "bowl"), (13, 6, "bowl")])
    == ["10: 1 syrup", "10: 1 sponge", "11: 1 syrup", "11: 2 trifle", "12: 1 trifle"]
}

test "work moves to the latest open day that will do, and shares that day's batch" {
  orders = [(12, 2, "lemon tart"), (14, 2, "lemon tart")]
  expect work(example_book(), [(9, closed(13, 13))], orders)
    == ["11: 1 sweet dough", "11: 1 lemon curd"]
  expect work(example_book(), [(9, closed(12, 13))], [(14, 2, "lemon tart")])
    == ["11: 1 sweet dough", "11: 1 lemon curd"]
  expect work(example_book(), [(9, closed(11, 13))], [(14, 2, "lemon tart")]) fails TooLate {
    name: "sweet dough",
  }
}

// A tart or a twist takes a whole batch of dough, and shells outlast a closure that dough doesn't.
const tarts = Tarts {
  dough_batch: 100,
  dough_keeps: 4,
  shells_batch: 100,
  shells_keep: 20,
  portion: 100,
  more: "dessert twist\n100 g dough",
}

const frozen_dough = "found 100 g dough, made 2027-01-01, frozen 2027-01-03\n"

test "shells are baked before a closure if their dough wouldn't last through it" {
  expect work(tarts.book(), [(9, closed(15, 19))], [(20, 1, "tart")])
    == ["12: 1 dough", "14: 1 shells"]
}

test "a tub comes out of the freezer on an open day, unless it then wouldn't last" {
  book = Tarts { ..tarts, dough_keeps: 5 }.book()
  expect work(book, [(9, frozen_dough + closed(14, 14))], [(15, 1, "twist")]) == ["13: thaw #1"]
  expect work(book, [(9, frozen_dough + closed(13, 14))], [(15, 1, "twist")]) == ["12: 1 dough"]
}

test "a frozen tub is kept for the day that a closure leaves no other way to supply" {
  nights = [(9, "{frozen_dough}{closed(15, 19)}"[..])]
  expect work(tarts.book(), nights, [(13, 1, "twist")]) == ["12: thaw #1"]
  expect work(tarts.book(), nights, [(13, 1, "twist"), (21, 1, "twist")])
    == ["11: 1 dough", "20: thaw #1"]
}

test "shells are baked after a closure if there's dough in the freezer, and nothing else needs it" {
  nights = [(9, "{frozen_dough}{closed(15, 19)}"[..])]
  expect work(tarts.book(), nights, [(21, 1, "tart")]) == ["20: thaw #1", "21: 1 shells"]
  expect work(tarts.book(), nights, [(21, 1, "tart"), (21, 1, "twist")])
    == ["12: 1 dough", "14: 1 shells", "20: thaw #1"]
}

// There's no dough on the 12th, and cream from the 11th wouldn't last until then.
test "a day that won't do for one use of an inheriting mix is still tried for another" {
  book = book_file.parse("""
    recipe dough
      batch 100 g
      rests 2 nights
      keeps 3 days
    recipe cream
      batch 100 g
      keeps 3 days
      inherits dates
      100 g dough
    recipe cake
      batch 100 g
      keeps 3 days
      100 g cream
    dessert slice
      100 g cake
    """)
  nights = [(9, "made 1 batch dough\n{closed(10, 10)}"[..])]
  expect work(book, nights, [(12, 1, "slice")]) == ["11: 1 cream", "11: 1 cake"]
}

test "fixed work supplies what can't be made from scratch, and the rest is planned around it" {
  book = tarts.book()
  nights = [(9, "{frozen_dough}found 100 g dough, made 2027-01-07"[..])]
  orders = [(11, 2, "tart"), (13, 1, "tart")]
  var fixed = FixedWork { thaws: Map.of_pairs([(1, january(10))]) }
  fixed.add_mix("shells", Span.on(january(10)), 1)
  expect work(book, nights, orders, fixed) fails TooLate { name: "shells" }

  fixed.add_mix("shells", Span.on(january(11)), 1)
  expect work(book, nights, orders, fixed)
    == ["10: thaw #1", "10: 1 shells", "11: 1 dough", "11: 1 shells", "13: 1 shells"]
}
