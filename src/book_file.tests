import ./helpers { example_recipes, january }

test "the example book is read" {
  book = parse(example_recipes)
  expect book.recipe("puff pastry") == Recipe {
    name: "puff pastry",
    batch: 1000,
    keeps: 5,
    rests: 2,
    freezing: Freezing { keeps: 60, thaws: 1 },
    ingredients: [
      Ingredient { name: "flour", grams: 500 },
      Ingredient { name: "butter", grams: 400 },
      Ingredient { name: "salt", grams: 7.5 },
    ],
  }

  expect book.recipe("praline diplomat").inherits_dates
  expect book.dessert("lemon tart").sells == 25
}

test "ingredients scale with the amount, and round up" {
  book = parse(example_recipes)
  expect book.recipe("puff pastry").ingredients_for(500).map(each => each.grams) == [250, 200, 3.8]
  expect book.dessert("lemon tart").ingredients_for(3).map(each => each.grams) == [135, 210]
}

// Writes a recipe that takes three lines, and then the given ones.
fn recipe(name: Str, lines: Str = "") -> Text {
  "recipe {name}\nbatch 1 kg\nkeeps 2 days\n{lines}\n"
}

test "subrecipes come first, in whatever order they're written" {
  expect parse(recipe("a", "1 g b") + recipe("b", "1 g c") + recipe("c")).recipes.keys()
    == ["c", "b", "a"]
}

fn refusal(text: Str) -> Text {
  _ = parse(text) catch mistake { return mistake.message }
  "accepted"
}

test "mistakes in the book are explained" {
  expect refusal("keeps 2 days") == "line 1: expected pantry, recipe or dessert"
  expect refusal("recipe a\nkeeps 1 day") == "line 1: a needs a line such as 'batch 500 g'"
  expect refusal("recipe a\nbatch 1 g") == "line 1: a needs a line such as 'keeps 2 days'"
  expect refusal(recipe("a", "keeps 9 days")) == "line 4: that's already given above"
  expect refusal(recipe("a", "1 g b\n2 g b")) == "line 5: b is listed twice"
  expect refusal(recipe("a", "1 g b"))
    == "line 1: a uses 'b', which is neither a recipe nor in the pantry"
  expect refusal(recipe("a") + recipe("A")) == "line 5: a is already a recipe or in the pantry"
  expect refusal(recipe("a") + "pantry a") == "line 1: a is already a recipe or in the pantry"
  expect refusal(recipe("a", "freezes 9 days"))
    == "line 1: a needs both 'freezes' and 'thaws', or neither"
  expect refusal(recipe("a", "freezes 1 day\nthaws overnight"))
    == "line 1: a would expire before it has thawed"
  expect refusal("dessert a") == "line 1: a has nothing on the plate"
  expect refusal("dessert a\nsells 101%") == "line 2: expected a share from 0% to 100%"
  expect refusal("pantry b\ndessert a\n1 g b\ndessert a") == "line 4: a is already a dessert"
}

test "a recipe can't contain itself" {
  expect refusal(recipe("a", "1 g a")) == "a recipe contains itself: a"
  expect refusal(recipe("a", "1 g b") + recipe("b", "1 g a")) == "a recipe contains itself: a, b"
}

test "a recipe has to outlast its rest, even with the dates that it inherits" {
  expect refusal(recipe("a", "rests 2 nights")).starts_with("a would always expire")
  base = recipe("base", "rests overnight")
  expect refusal(base + recipe("a", "rests overnight\n1 g base")) == "accepted"
  expect refusal(base + recipe("a", "rests overnight\n1 g base\ninherits dates"))
    .starts_with("a would always expire")
}

test "'keeps overnight' isn't taken to mean the same day only" {
  expect refusal("recipe a\nbatch 1 kg\nkeeps overnight")
    == "line 3: expected days, counting the first. What lasts overnight lasts 2 days"
}

// A life counts its first day and a wait doesn't, so one night is a wait of 1 but a life of 2.
test "a wait can be given in nights, but a life can't" {
  (setting, others, is_wait) = each(
    ("keeps", "", false),
    ("freezes", "keeps 9 days\nthaws 0 days", false),
    ("rests", "keeps 9 days", true),
    ("thaws", "keeps 9 days\nfreezes 9 days", true),
  )
  time = each("overnight", "1 night", "2 nights", "1 day", "2 days")
  is_accepted = refusal("recipe a\nbatch 1 kg\n{others}\n{setting} {time}") == "accepted"
  expect is_accepted == (is_wait or not time.contains("night"))
}

test "a usual line can stand anywhere, and a weekday without one is open with no covers" {
  book = parse(
    "usual monday closed\n"
      + recipe("a", "Usual  Saturday 40 covers\nrests overnight")
      + "usual sunday 1 cover"
  )
  expect book.recipe("a").rests == 1
  expect [9, 10, 11, 12, 18].map(day => book.usual.on(january(day)))
    == [:covers(40), :covers(1), :closed, :covers(0), :closed]
}

test "mistakes in the usual week are explained" {
  expect refusal("usual monday closed\nusual monday closed")
    == "line 2: monday is already given above"
  expect refusal("usual monday 0 covers\nusual Monday 9 covers")
    == "line 2: monday is already given above"
  expect refusal("usual mon closed")
    == "line 1: expected a weekday, as in 'usual tuesday 40 covers'"
  expect refusal("usual monday {each("", "40", "-1 covers", "4 tart")}")
    == "line 1: expected '40 covers' or 'closed'"
  expect refusal("usual monday closed 4 covers") == "line 1: didn't expect '4 covers'"
}

test "six days can be closed, but not seven" {
  six = Weekday.all[..6].map(weekday => "usual {weekday.name} closed\n").join("")
  expect refusal(six + each("", "usual sunday 0 covers")) == "accepted"
  expect refusal("{six}usual sunday closed") == "line 7: all seven days can't be closed"
}
