import ./books { Tarts }
import ./helpers { january, kitchen_after }
import ./linear { Solver }
import ./situation { Situation }

// No more dough can be ready for any of these tests' orders.
const tarts = Tarts {
  dough_rests: 7,
  dough_keeps: 10,
  shells_keep: 5,
  more: """
    dessert twist
      100 g dough
    recipe roll
      batch 100 g
      rests overnight
      keeps 5 days
      inherits dates
      100 g dough
    dessert roulade
      100 g roll
    """,
}

// Returns the cheapest work for the orders, from the morning of the 9th, if there's any that will
// do.
fn work(dessert: Str, lines: Str, orders: [(Int, Int)]) -> List<Text>? {
  book = tarts.book()
  kitchen = kitchen_after(book, [(8, lines)])
  var reach = Reach(Situation(book, kitchen, january(9)))
  wanted = orders.map(((day, portions)) => Order { day: january(day), dessert, portions })
  choices = Choices(edit reach, wanted)
  var solver = Solver(choices.problem), fixed = FixedWork {}
  for at, order in wanted { solver.fix(choices.portions[at], order.portions) }
  outcome = solver.solve(:cheapest, 1_000_000)
  expect outcome.is_complete
  choices.add_work(try outcome.values, edit fixed)

  var steps = fixed.thaws.map((number, day) => "{day - january(0)}: thaw #{number}")
  for name, mixes in fixed.mixes {
    steps.extend(mixes.map((day, mix) => "{day - january(0)}: {mix.batches} {name}"))
  }

  steps.sorted()
}

fn frozen(grams: Int, day: Int) -> Text {
  "found {grams} g dough, made 2026-12-{20 + day}, frozen 2026-12-{27 + day}\n"
}

test "frozen tubs are shared out whole, and the older goes first if either will do" {
  tubs = frozen(1000, 1) + frozen(200, 3) + frozen(200, 2)
  expect work("twist", tubs, [(11, 2), (15, 10)]) == ["10: thaw #3", "14: thaw #1"]
  expect work("twist", tubs, [(11, 4), (15, 10)]) == ["10: thaw #2", "10: thaw #3", "14: thaw #1"]
  expect work("twist", tubs, [(11, 5), (15, 5)]) is none
  expect work("twist", frozen(200, 1).repeat(3), [(11, 3), (15, 2)])
    == ["10: thaw #1", "10: thaw #2", "14: thaw #3"]
}

test "batches are whole, and as late as their ingredients allow" {
  tubs = "found 300 g dough, made 2027-01-01\nfound 300 g dough, made 2027-01-04"
  expect work("tart", tubs, [(12, 10)]) == ["12: 1 shells"]
  expect work("tart", tubs, [(12, 20)]) == ["10: 1 shells", "12: 1 shells"]
  expect work("tart", tubs, [(12, 21)]) is none
}

test "a day has one mix of a recipe that inherits, which has to last for all its uses" {
  tubs = "found 100 g dough, made 2027-01-01\nfound 100 g dough, made 2027-01-02"
  expect work("roulade", tubs, [(10, 2)]) == ["9: 2 roll"]
  expect work("roulade", tubs, [(10, 1), (11, 1)]) == ["10: 1 roll", "9: 1 roll"]
  expect work("roulade", tubs + "\nexpect 2027-01-10 closed", [(10, 1), (11, 1)]) is none
}
