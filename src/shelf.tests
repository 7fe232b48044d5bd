import ./book { Freezing, Recipe }
import ./units { Day }

const curd = Recipe { name: "curd", batch: 100, keeps: 4, rests: 1 }

// On day 10, #1 is resting, #4 has expired, #5 is frozen, and #3 is older than #2.
fn shelf() -> List<Tub> {
  var tubs = List<Tub>()
  for at, day in [10, 9, 8, 6, 8] { tubs.push(Tub(at + 1, curd, 100, day, [])) }
  tubs[4].freeze(Freezing { keeps: 30, thaws: 1 }, 9)
  tubs
}

fn curd_of(grams: Grams) -> Ingredient { Ingredient { name: "curd", grams } }

test "the earliest date goes first, and grams that were taken are gone" {
  var tubs = shelf()
  span = Span.on(10)
  expect draw(edit tubs, curd_of(130), span)
    == ([Draw { at: 2, grams: 100 }, Draw { at: 1, grams: 30 }], 0)
  expect draw(edit tubs, curd_of(100), span) == ([Draw { at: 1, grams: 70 }], 30)
  expect tubs.map(tub => tub.grams) == [100, 0, 0, 100, 100]
}

test "an older tub is passed over if it won't last, or if the chef named another" {
  var tubs = shelf()
  (through, named): (Day, List<Tub>) = each((12, []), (10, [tubs[1]]))
  expect draw(edit tubs, curd_of(130), Span { day: 10, through }, named)
    == ([Draw { at: 1, grams: 100 }], 30)
}

test "gathering skips the pantry, and says what's lacking" {
  book = Book(Map.of_pairs([("curd", curd)]), Map())
  ingredients = [Ingredient { name: "sugar", grams: 5 }, curd_of(150)]
  var tubs = shelf()
  span = Span.on(10)
  expect gather(edit tubs, book, ingredients, span).size == 2
  expect gather(edit tubs, book, ingredients, span) fails Lack {
    name: "curd",
    needed: 150,
    found: 50,
  }
}
