import ./book_file
import ./helpers { example_book, january, kitchen_after }

// Shows each tub with the days of January on which it's ready and expires.
fn tubs_after(nights: [(Int, Str)], book: Book? = none) -> List<Text> {
  kitchen_after(book else example_book(), nights).tubs.map(tub => {
    days = "{tub.ready - january(0)}-{tub.use_by - january(0)}"
    "#{tub.number} {tub.name} {weight_text(tub.grams)} {days}"
  })
}

// Enters the lines on the 5th, with praline as #1 and expired pastry cream as #2.
fn refusal(lines: Str) -> Text {
  nights = [(1, "made 1 batch praline\nmade 1 batch pastry cream"), (5, lines)]
  _ = tubs_after(nights) catch mistake { return mistake.message }
  "accepted"
}

test "what's made fills a tub, and what's served comes out of the oldest" {
  expect tubs_after([
    (1, "made 2 batches sweet dough\nmade 100 g lemon curd"),
    (2, "made 1 batch lemon curd"),
    (3, "served 4 Lemon Tart"),
  ]) == ["#1 sweet dough 1,420 g 2-4", "#3 lemon curd 420 g 3-6"]
}

test "a recipe inherits from the oldest tub, or from the one that's named, or from a carton" {
  (clause, expected) = each(
    ("", "#4 praline diplomat 400 g 2-2"),
    (", from #3", "#4 praline diplomat 400 g 2-3"),
    (", from new pastry cream, use by 2027-01-20", "#4 praline diplomat 400 g 2-3"),
    (", from #3, use by 2027-01-02", "#4 praline diplomat 400 g 2-2"),
  )
  tubs = tubs_after([
    (1, "made 1 batch praline\nmade 1 batch pastry cream"),
    (2, "made 1 batch pastry cream\nmade 1 batch praline diplomat{clause}"),
  ])
  expect tubs[3] == expected
}

test "it doesn't guess that a fresher tub went into something that has to rest" {
  book = book_file.parse(
    helpers.example_recipes.replace("inherits dates", "inherits dates\nrests overnight")
  )
  first = "made 1 batch praline\nmade 1 batch pastry cream"
  second = "made 1 batch pastry cream\nmade 1 batch praline diplomat"
  expect tubs_after([(1, first), (2, second)], book) fails Mistake { .. }
  expect tubs_after([(1, first), (2, "{second}, from #3")], book)[3]
    == "#4 praline diplomat 400 g 3-3"
}

test "mistakes in what was made and served are explained" {
  expect refusal("made 1 batch praline diplomat")
    .starts_with("line 2: that takes 220 g of pastry cream, but the usable tubs hold 0 g")
  expect refusal("made 1 batch sweet dough\nserved 1 lemon tart")
    .starts_with("line 3: that takes 45 g of sweet dough")
  expect refusal("made 1 batch praline diplomat, from #2")
    == "line 2: #2 is frozen, resting or expired"
  expect refusal("served 1 lemon tart, from #1")
    == "line 2: #1 is praline, which isn't an ingredient"
  expect refusal("served 1 lemon tart, from #9") == "line 2: there's no tub #9, or it's empty"
  expect refusal("made 1 batch fudge") == "line 2: there's no recipe for 'fudge'"
  expect refusal("made 0 batches praline") == "line 2: leave out what wasn't made"
  expect refusal("served 1 fudge") == "line 2: there's no dessert called 'fudge'"
  expect refusal("ate 1 lemon tart").starts_with("line 2: expected one of: made, served")
}

test "nights are entered once each, in order" {
  book = example_book()
  kitchen = enter(none, book, "night 2027-01-05")
  entry = each("", "made 1 batch praline", "night 2027-01-04", "night 2027-01-05")
  expect enter(kitchen, book, entry) fails Mistake { .. }
  expect enter(kitchen, book, "night 2027-01-04", is_more: true) fails Mistake { .. }
  expect enter(kitchen, book, "night 2027-01-05\nmade 1 batch praline", is_more: true).tubs.size
    == 1
}
