import ./helpers { example_book, january, kitchen_after }
import ./shelf { Lack }

test "a plan refuses a step until its tubs have thawed and rested, and once they're promised" {
  book = example_book()
  tart = book.dessert("lemon tart")
  var plan = Plan(book, kitchen_after(book, [(1, "made 450 g sweet dough"), (2, "froze #1")]).tubs)
  plan.make(book, book.recipe("lemon curd"), 2, Span.on(january(6)))
  expect plan.serve(book, tart, 10, january(7)) fails Lack { name: "sweet dough", .. }

  plan.thaw(0, january(5))
  expect plan.serve(book, tart, 10, january(6)) fails Lack { name: "lemon curd", .. }
  expect plan.serve(book, tart, 10, january(9)) fails Lack { name: "sweet dough", .. }

  plan.serve(book, tart, 10, january(7))
  expect plan.serve(book, tart, 1, january(7)) fails Lack { name: "sweet dough", .. }
  expect plan.steps.map(step => step.task) == [:make(1, 2), :thaw(0), :serve("lemon tart", 10)]
  expect plan.steps[2].draws == [Draw { at: 0, grams: 450 }, Draw { at: 1, grams: 700 }]
}
