import random
import ./book_file
import ./helpers { example_book, january, kitchen_after }
import ./station { Station }

// Shows each tub with the days of January on which it's ready and expires.
fn tubs_after(nights: [(Int, Str)], book: Book? = none) -> List<Text> {
  kitchen_after(book else example_book(), nights).tubs.map(tub => {
    days = "{tub.ready - january(0)}-{tub.use_by - january(0)}"
    "#{tub.number} {tub.name} {weight_text(tub.grams)} {days}"
  })
}

// Enters the lines on the 5th, with praline as #1 and expired pastry cream as #2.
fn refusal(lines: Str) -> Text {
  nights = [(1, "made 1 batch praline\nmade 1 batch pastry cream"), (5, lines)]
  _ = tubs_after(nights) catch mistake { return mistake.message }
  "accepted"
}

test "what's made fills a tub, and what's served comes out of the oldest" {
  expect tubs_after([
    (1, "made 2 batches sweet dough\nmade 100 g lemon curd"),
    (2, "made 1 batch lemon curd"),
    (3, "served 4 Lemon Tart"),
  ]) == ["#1 sweet dough 1,420 g 2-4", "#3 lemon curd 420 g 3-6"]
}

test "a recipe inherits from the oldest tub, or from the one that's named, or from a carton" {
  (clause, expected) = each(
    ("", "#4 praline diplomat 400 g 2-2"),
    (", from #3", "#4 praline diplomat 400 g 2-3"),
    (", from new pastry cream, use by 2027-01-20", "#4 praline diplomat 400 g 2-3"),
    (", from #3, use by 2027-01-02", "#4 praline diplomat 400 g 2-2"),
  )
  tubs = tubs_after([
    (1, "made 1 batch praline\nmade 1 batch pastry cream"),
    (2, "made 1 batch pastry cream\nmade 1 batch praline diplomat{clause}"),
  ])
  expect tubs[3] == expected
}

test "it doesn't guess that a fresher tub went into something that has to rest" {
  book = book_file.parse(
    helpers.example_recipes.replace("inherits dates", "inherits dates\nrests overnight")
  )
  first = "made 1 batch praline\nmade 1 batch pastry cream"
  second = "made 1 batch pastry cream\nmade 1 batch praline diplomat"
  expect tubs_after([(1, first), (2, second)], book) fails Mistake { .. }
  expect tubs_after([(1, first), (2, "{second}, from #3")], book)[3]
    == "#4 praline diplomat 400 g 3-3"
}

test "naming the praline doesn't excuse a guess about the cream" {
  book = book_file.parse(
    helpers.example_recipes.replace("inherits dates", "inherits dates\nrests overnight")
  )
  first = "made 1 batch praline\nmade 1 batch pastry cream"
  second = "made 1 batch pastry cream\nmade 1 batch praline diplomat, from #1"
  expect tubs_after([(1, first), (2, second)], book) fails Mistake { .. }
  expect tubs_after([(1, first), (2, "{second}, from #2")], book)[3]
    == "#4 praline diplomat 400 g 3-2"
}

test "mistakes in what was made and served are explained" {
  expect refusal("made 1 batch praline diplomat")
    .starts_with("line 2: that takes 220 g of pastry cream, but the usable tubs hold 0 g")
  expect refusal("made 1 batch sweet dough\nserved 1 lemon tart")
    .starts_with("line 3: that takes 45 g of sweet dough")
  expect refusal("made 1 batch praline diplomat, from #2")
    == "line 2: #2 is frozen, resting or expired"
  expect refusal("served 1 lemon tart, from #1")
    == "line 2: #1 is praline, which isn't an ingredient"
  expect refusal("served 1 lemon tart, from #9") == "line 2: there's no tub #9, or it's empty"
  expect refusal("made 1 batch fudge") == "line 2: there's no recipe for 'fudge'"
  expect refusal("made 0 batches praline") == "line 2: leave out what wasn't made"
  expect refusal("served 1 fudge") == "line 2: there's no dessert called 'fudge'"
  expect refusal("ate 1 lemon tart").starts_with("line 2: expected one of: made, served")
}

test "nights are entered once each, in order" {
  book = example_book()
  kitchen = enter(none, book, "night 2027-01-05")
  entry = each("", "made 1 batch praline", "night 2027-01-04", "night 2027-01-05")
  expect enter(kitchen, book, entry) fails Mistake { .. }
  expect enter(kitchen, book, "night 2027-01-04", is_more: true) fails Mistake { .. }
  expect enter(kitchen, book, "night 2027-01-05\nmade 1 batch praline", is_more: true).tubs.size
    == 1
}

test "tubs are tossed, whole or in part, and weighed" {
  expect tubs_after([
    (1, "made 1 batch praline\nmade 1 batch praline\nmade 1 batch praline"),
    (2, "tossed #1\ntossed 150 g of #2\nweighed 410 g in #3\nmade 1 batch praline"),
  ]) == ["#2 praline 250 g 1-21", "#3 praline 410 g 1-21", "#4 praline 400 g 2-22"]
}

test "part of a batch is frozen, and takes up its life again when it's thawed" {
  expect tubs_after([
    (1, "made 1 batch sweet dough\nfroze 300 g of new sweet dough"),
    (10, "thawed #2"),
  ]) == ["#1 sweet dough 500 g 2-4", "#2 sweet dough 300 g 12-13"]
}

test "the bench saves the nights of thawing, and keeps the fridge's use-by date and the rest" {
  (frozen, in_fridge, on_bench) =
    each((1, "13-14", "12-14"), (2, "12-13", "11-13"), (3, "11-12", "10-12"), (5, "11-10", "10-10"))
  found = "found 1 kg puff pastry, made 2027-01-01, frozen {date_text(january(frozen))}"
  expect tubs_after([(10, "{found}\nthawed #1")]) == ["#1 puff pastry 1,000 g {in_fridge}"]
  expect tubs_after([(10, "{found}\nthawed #1, on the bench")])
    == ["#1 puff pastry 1,000 g {on_bench}"]
}

test "the bench takes a whole frozen tub and no other words, and doesn't revive one" {
  frozen = "found 1 kg sweet dough, made 2027-01-01, frozen 2027-01-02"
  expect refusal("{frozen}\nThawed #3 ,On  the Bench") == "accepted"
  expect refusal("thawed #1, on the bench") == "line 2: #1 isn't frozen"
  expect refusal("{frozen}\nthawed 200 g of #3, on the bench").starts_with("line 3: expected a tub")
  expect refusal("{frozen}\nthawed #3, on the bench now") == "line 3: didn't expect 'now'"
  for ending in [",", ", in the fridge", ", on the", ", on the benches", "on the bench"] {
    expect refusal("{frozen}\nthawed #3 {ending}") == "line 3: didn't expect '{ending}'"
  }

  expect refusal(
    "{frozen}, use by 2027-01-04\nthawed #3, on the bench\nserved 1 lemon tart, from #3"
  ) == "line 4: #3 is frozen, resting or expired"
}

test "a remixed tub has the older date, whichever way it's poured" {
  (entry, expected) = each(
    ("remixed #1 into new pastry cream", "#2 pastry cream 600 g 2-2"),
    ("remixed new pastry cream, into #1", "#1 pastry cream 600 g 2-2"),
  )
  expect tubs_after([(1, "made 100 g pastry cream"), (2, "made 500 g pastry cream\n{entry}")])
    == [expected]
}

test "freezing doesn't move an inherited date" {
  expect tubs_after([(1, "made 1 batch puff pastry, use by 2027-01-04\nfroze #1")])
    == ["#1 puff pastry 1,000 g 3-4"]
}

test "if a tub was made before its recipe inherited, its label stands for its inherited date" {
  recipe = "recipe mousse\nbatch 100 g\nkeeps 3 days\nfreezes 30 days\nthaws 0 nights\n"
  kitchen = kitchen_after(book_file.parse(recipe), [(2, "made 1 batch mousse, use by 2027-01-20")])
  older = "found 100 g mousse, made 2027-01-01, use by 2027-01-15"
  (lines, last_day) = each(
    ("froze #1", 4),
    ("{older}\nremixed #1 into #2\nfroze #2", 4),
    ("{older}\nremixed #2 into #1\nfroze #1", 4),
    ("tossed #1\nmade 1 batch mousse\nfroze #2", 32),
  )
  after = enter(kitchen, book_file.parse("{recipe}inherits dates"), "night 2027-01-03\n{lines}")
  expect after.tubs.map(tub => tub.use_by) == [january(last_day)]
}

test "a tub that's found keeps its age" {
  expect tubs_after([
    (9, "found 200 g praline, made 2027-01-02"),
    (10, "found 1 kg sweet dough, made 2026-12-30, frozen 2027-01-01"),
    (11, "found 50 g praline diplomat, made 2027-01-11, use by 2027-01-12"),
  ]) == ["#1 praline 200 g 2-22", "#2 sweet dough 1,000 g 0-30", "#3 praline diplomat 50 g 11-12"]
}

// Returns the tubs on record after these nights, or none if one of them is refused.
fn tubs_or_refusal(book: Book, nights: [(Int, Str)]) -> List<Tub>? {
  kitchen = kitchen_after(book, nights) catch _ { return none }
  kitchen.tubs
}

test "a history gives the same tub whether it's entered as it happens or found later" {
  var rng = random.new(each(0..1000))
  rests = rng.below(3)
  inherits = rng.chance(0.5)
  book = book_file.parse(
    "recipe dough\nbatch 100 g\nrests {rests} nights\nkeeps {rests + 1 + rng.below(6)} days\n"
      + "freezes {3 + rng.below(12)} days\nthaws {rng.below(3)} nights\n"
      + (if inherits { "inherits dates" } else { "" })
  )

  frozen = 1 + rng.below(6)
  carton = if inherits or rng.chance(0.7) {
    ", use by {date_text(january(rng.below(20)))}"
  } else {
    ""
  }

  made = "made 1 batch dough{carton}"
  found = "found 100 g dough, made 2027-01-01, frozen {date_text(january(frozen))}{carton}"
  thawed = frozen + 1 + rng.below(9)
  ending = each("", "thawed #1", "thawed #1, on the bench")
  as_it_happens = if frozen == 1 {
    tubs_or_refusal(book, [(1, "{made}\nfroze #1"), (thawed, ending)])
  } else {
    tubs_or_refusal(book, [(1, made), (frozen, "froze #1"), (thawed, ending)])
  }

  expect tubs_or_refusal(book, [(thawed, "{found}\n{ending}")]) == as_it_happens
}

test "mistakes about tubs are explained" {
  expect refusal("tossed 401 g of #1") == "line 2: #1 only holds 400 g"
  expect refusal("tossed #1\ntossed #1") == "line 3: there's no tub #1, or it's empty"
  expect refusal("tossed new praline") == "line 2: there's no praline from today in the fridge"
  expect refusal("froze #1") == "line 2: the recipe for praline has no 'freezes' line"
  expect refusal("thawed #1") == "line 2: #1 isn't frozen"
  expect refusal("remixed #1 into #1") == "line 2: a tub can't be remixed into itself"
  expect refusal("remixed #2 into #1").contains("can only be mixed by a recipe")
  expect refusal("found 1 g praline").contains("expected its date")
  expect refusal("found 1 g praline, made 2027-01-06").contains("after tonight")
  expect refusal("found 1 g praline diplomat, made 2027-01-05").contains("inherits its date")
  expect refusal("found 1 g sweet dough, made 2026-12-01, frozen 2027-01-01").contains("too old")
  expect refusal("found 1 g sweet dough, made 2027-01-01, frozen 2027-01-03, use by 2027-01-02")
    .contains("too old")
}

test "a booked night can't be skipped, or what it served would be promised again" {
  booking = "booked 2027-01-03 20 covers"
  expect tubs_after([(1, booking), (4, "")]) fails Mistake {
    message: "line 1: 2027-01-03 has bookings, so enter that night first, or cancel them",
  }

  expect tubs_after([(1, booking), (3, ""), (9, "")]) == []
}

test "nor can a night on which guests who haven't booked would order a dessert" {
  week = "usual sunday 20 covers\n"
  book = book_file.parse(week + helpers.example_recipes)
  expect tubs_after([(1, "booked 2027-01-04 2 covers"), (5, "")], book) fails Mistake {
    message: "line 1: 2027-01-03 has guests expected, so enter that night first",
  }

  expect tubs_after([(1, "expect 2027-01-03 {each("closed", "0 covers")}"), (10, "")], book) == []
  expect tubs_after([(1, ""), (20, "")], book_file.parse(week)) == []
}

test "a carton's date is followed through subrecipes, a partial freeze, a thaw and a remix" {
  book = book_file.parse("""
    recipe cream
      batch 500 g
      keeps 9 days
    recipe custard
      batch 200 g
      keeps 9 days
      inherits dates
      100 g cream
    recipe mousse
      batch 400 g
      keeps 9 days
      inherits dates
      freezes 30 days
      thaws overnight
      100 g custard
    dessert cup
      50 g mousse
    """)
  var station = Station(book, january(1))
  expect station.enter(:made("cream", :batches(1), [], january(5)))
  expect station.enter(:made("custard", :batches(1), [], none))
  expect station.enter(:made("mousse", :batches(1), [], none))
  expect station.enter(:froze(:new("mousse"), 1500))

  for _ in 2..=4 { station.next_night() }
  expect station.enter(:thawed(:number(4)))
  expect station.enter(:found("mousse", 4000, january(4), none, january(20)))
  expect station.enter(:remixed(:number(4), 500, :number(5)))
  expect not station.enter(:served("cup", 1, [:number(5)]))  // What was poured in is still thawing.
  expect not station.enter(:froze(:number(5), none))

  station.next_night()
  expect station.kitchen.tubs.map(tub => tub.use_by) == List.filled(5, january(5))
  expect station.enter(:served("cup", 1, [:number(5)]))

  station.next_night()
  expect not station.enter(:served("cup", 1, []))
}

test "'new' still means the same tub after an older one is remixed into it" {
  first = "made 1 batch praline\nmade 1 batch pastry cream"
  second = "made 1 batch pastry cream\nremixed #2 into new pastry cream\n"
    + "made 1 batch praline diplomat, from new pastry cream"
  expect tubs_after([(1, first), (2, "made 1 batch pastry cream\n{second}")])[1..]
    == ["#3 pastry cream 500 g 2-3", "#4 pastry cream 780 g 2-2", "#5 praline diplomat 400 g 2-2"]
  expect tubs_after([(1, first), (2, second)])[1..]
    == ["#3 pastry cream 780 g 2-2", "#4 praline diplomat 400 g 2-2"]
}

test "a named tub passes on its date, even if the chef has since moved it to the pantry" {
  kitchen = kitchen_after(example_book(), [(1, "made 1 batch pastry cream")])
  book = book_file.parse(
    "pantry pastry cream\nrecipe diplomat\nbatch 400 g\nkeeps 3 days\ninherits dates\n220 g pastry cream"
  )
  after = enter(kitchen, book, "night 2027-01-02\nmade 1 batch diplomat, from #1")
  expect after.tubs.map(tub => tub.use_by) == [january(2), january(2)]
}

test "a line that begins with a tub isn't taken for a comment" {
  expect refusal("#1 tossed")
    == "line 2: say what happened first, as in 'tossed #3'. A comment needs a space after its #"
  expect refusal("# 1 tub was dropped\n#tossed #9") == "accepted"
  expect book_file.parse("recipe a\nbatch 1 kg\nkeeps 1 day\n#100 g sugar").recipes["a"].ingredients
    == []
}

test "a remix needs no comma, and a comma needs no space" {
  expect tubs_after([
    (1, "made 100 g praline"),
    (2, "made 50 g praline\nremixed new praline into #1"),
  ]) == ["#1 praline 150 g 2-21"]
  expect tubs_after([(9, "found 1 kg sweet dough,made 2027-01-02,frozen 2027-01-03")])
    == ["#1 sweet dough 1,000 g 3-32"]
}
