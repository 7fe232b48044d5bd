// Builds small, tangled kitchens from a seed, through the same text that a chef would type. Each
// line is checked against a ledger as it's entered, including those that have to be refused.
import random { Rng }
import ./book { Book, Dessert, Freezing, Ingredient, Recipe }
import ./book_file
import ./helpers { january }
import ./ledger { Amount, Entry, Jar, Label, Ledger, Tenths }
import ./night
import ./station { Station, grams, trade_text, typed_line }
import ./units { Day, Weight }
import ./usual { Weekday }

const recipe_count = 5
const dessert_count = 3

pub fn new_book(edit rng: Rng) -> Book {
  var text = "pantry sugar\n", recipes = Map<Text, Recipe>(), desserts = Map<Text, Dessert>()
  while recipes.size < recipe_count {
    recipe = new_recipe(recipes.size, edit rng)

    // Draws again if the recipe could never be used, since the book refuses those.
    _ = book_file.parse(text + recipe_text(recipe)) catch mistake {
      expect mistake.message.contains("would always expire")
      continue
    }

    text += recipe_text(recipe)
    recipes[recipe.name] = recipe
  }

  for number in 0..dessert_count {
    name = "d{number}"
    plate = new_ingredients(recipe_count, edit rng)
    desserts[name] = Dessert { name, sells: rng.below(50), ingredients: plate }
    text += dessert_text(desserts[name])
  }

  book = book_file.parse(text)
  expect book.recipes == recipes and book.desserts == desserts
  book
}

fn new_recipe(number: Int, edit rng: Rng) -> Recipe {
  Recipe {
    name: "r{number}",
    batch: Weight.units(1000 + 1000 * rng.below(4)),
    keeps: 1 + rng.below(6),
    rests: rng.below(5) / 2,
    inherits_dates: rng.chance(0.5),
    freezing: if rng.chance(0.5) {
      Freezing { keeps: 3 + rng.below(12), thaws: rng.below(3) }
    } else {
      none
    },
    ingredients: new_ingredients(number, edit rng),
  }
}

fn new_ingredients(choices: Int, edit rng: Rng) -> List<Ingredient> {
  var ingredients: List<Ingredient> = [Ingredient { name: "sugar", grams: 2.5 }]
  for number in 0..choices {
    weight = Weight.units(100 + 100 * rng.below(6))
    if rng.chance(0.4) {
      ingredients.push(Ingredient { name: "r{number}", grams: weight })
    }
  }

  ingredients
}

pub fn book_text(book: Book) -> Text {
  sections = book.recipes.values().map(recipe_text) + book.desserts.values().map(dessert_text)
  "pantry sugar\n" + sections.join("")
}

fn dessert_text(dessert: Dessert) -> Text {
  "dessert {dessert.name}\nsells {dessert.sells}%\n{ingredients_text(dessert.ingredients)}"
}

fn recipe_text(recipe: Recipe) -> Text {
  var text = "recipe {recipe.name}\nbatch {grams(recipe.batch.units)}\n"
  text += "keeps {recipe.keeps} days\nrests {recipe.rests} nights\n"
  if recipe.inherits_dates { text += "inherits dates\n" }
  if recipe.freezing is some(freezing) {
    text += "freezes {freezing.keeps} days\nthaws {freezing.thaws} nights\n"
  }

  text + ingredients_text(recipe.ingredients)
}

fn ingredients_text(ingredients: [Ingredient]) -> Text {
  ingredients.map(each => "{grams(each.grams.units)} {each.name}\n").join("")
}

// Returns the station on the night of January 5, with bookings up to the 20th. Some have had their
// recipes rewritten on the way.
pub fn new_station(edit rng: Rng) -> Station {
  var station = Station(new_book(edit rng), january(0))
  for _ in 1..=5 {
    station.next_night()
    if rng.chance(0.05) { station.book = new_book(edit rng) }
    for _ in 0..rng.below(24) { _ = station.enter(new_entry(station, january(5), edit rng)) }
  }

  // These are beyond the week that's shown, and most are just beyond it.
  for _ in 0..rng.below(6) {
    day = january(13) + min(rng.below(8), rng.below(8))
    expect station.enter(:preorder(day, "d{rng.below(dessert_count)}", 1 + rng.below(8)))
  }

  station
}

// Returns such a station with a usual week, which may close days that were booked, and with more
// lines about the days up to the 25th. Some of them then shut for up to twelve days.
pub fn new_trading_station(edit rng: Rng) -> Station {
  var station = new_station(edit rng), text = book_text(station.book)
  always_open = rng.below(7)
  for at, weekday in Weekday.all {
    guests = new_guests(edit rng)
    if rng.chance(0.3) or (at == always_open and guests is none) { continue }
    text += "usual {weekday.name} {trade_text(guests)}\n"
  }

  station.book = book_file.parse(text)
  for _ in 0..rng.below(12) { _ = station.enter(new_diary_line(january(5), edit rng)) }
  if rng.chance(0.4) {
    first = january(6 + rng.below(8))
    for day in first..first + 2 + rng.below(11) { station.close(day) }
  }

  station
}

fn Station.close(edit self, day: Day) {
  expect @enter(:covers(day, 0))
  for name in @book.desserts.keys() { expect @enter(:preorder(day, name, 0)) }
  expect @enter(:expected(day, none))
}

fn new_guests(edit rng: Rng) -> Int? {
  if rng.chance(0.35) { none } else { rng.below(12) }
}

// Draws a `booked` or an `expect` line, for one of the days from `first` on.
pub fn new_diary_line(first: Day, edit rng: Rng) -> Entry {
  day = first + min(rng.below(21), rng.below(21))
  match rng.below(3) {
    0 => :covers(day, 4 * rng.below(4))
    1 => :preorder(day, "d{rng.below(dessert_count)}", 2 * rng.below(4))
    else => :expected(day, new_guests(edit rng))
  }
}

// Draws a line that's likely to be accepted. A booking is for a day from `booked_from` on.
pub fn new_entry(station: Station, booked_from: Day, edit rng: Rng) -> Entry {
  Station { book, ledger, .. } = station
  recipe = book.recipes["r{rng.below(recipe_count)}"]
  dessert = book.desserts["d{rng.below(dessert_count)}"]
  booked = booked_from + rng.below(8)
  tub = pick(ledger.jars, edit rng)
  part: Tenths? = if rng.chance(0.5) { new_weight(edit rng) } else { none }
  use_by: Day? = if rng.chance(0.3) { ledger.today - 1 + rng.below(8) } else { none }
  match rng.below(20) {
    0..=4 => {
      amount: Amount = if rng.chance(0.3) {
        :weight(new_weight(edit rng))
      } else {
        :batches(rng.below(4))
      }

      :made(recipe.name, amount, new_sources(ledger, recipe.ingredients, edit rng), use_by)
    }
    5 | 6 => {
      :served(dessert.name, rng.below(4), new_sources(ledger, dessert.ingredients, edit rng))
    }
    7 => :tossed(tub, part)
    8..=10 => {
      freezable = ledger.jars.filter(jar => book.recipes[jar.name].freezing is not none)
      :froze(pick_mostly(freezable, ledger.jars, edit rng), part)
    }
    11 => {
      frozen = pick_mostly(ledger.jars.filter(jar => jar.history is :frozen), ledger.jars, edit rng)
      if part is none { :thawed(frozen) } else { :benched(frozen) }
    }
    12 | 13 => {
      source = rng.choice(ledger.jars) else return :remixed(tub, part, tub)
      alike = ledger.jars.filter(jar => jar.name == source.name and jar.number != source.number)
      :remixed(pick([source], edit rng), part, pick_mostly(alike, ledger.jars, edit rng))
    }
    14 => :weighed(tub, new_weight(edit rng))
    15 | 16 => {
      made = ledger.today + 1 - rng.below(6)
      frozen: Day? = if rng.chance(0.4) { made - 1 + rng.below(4) } else { none }
      :found(recipe.name, 3 * new_weight(edit rng), made, frozen, use_by)
    }
    17 => :covers(booked, rng.below(20))
    else => :preorder(booked, dessert.name, rng.below(9))
  }
}

// Round weights often empty a tub exactly, and odd ones have to be rounded.
fn new_weight(edit rng: Rng) -> Tenths {
  if rng.chance(0.7) { 500 + 500 * rng.below(3) } else { 1 + rng.below(1500) }
}

fn new_sources(ledger: Ledger, ingredients: [Ingredient], edit rng: Rng) -> List<Label> {
  fitting = ledger.jars.filter(
    jar => jar.is_usable(ledger.today) and ingredients.any(each => each.name == jar.name)
  )
  var sources = List<Label>()
  while not fitting.is_empty() and rng.chance(0.4) {
    sources.push(pick_mostly(fitting, ledger.jars, edit rng))
  }

  sources
}

fn pick_mostly(likely: [Jar], all: [Jar], edit rng: Rng) -> Label {
  if rng.chance(0.85) { pick(likely, edit rng) } else { pick(all, edit rng) }
}

// Now and then, this names a tub that isn't there.
fn pick(jars: [Jar], edit rng: Rng) -> Label {
  jar = rng.choice(jars) else return :number(rng.below(9))
  match rng.below(20) {
    0 => :number(jar.number + 1)
    1..=3 => :new(jar.name)
    else => :number(jar.number)
  }
}

test "the tubs agree with the ledger through a fortnight of random entries" (seed: u32) {
  var rng = random.new(seed)
  _ = fortnight(edit rng)
}

test "the spaces around a comma make no difference" {
  var rng = random.new(each(0..20))
  var station = new_station(edit rng)
  comma = each(",", " , ")
  for _ in 0..20 {
    entry = new_entry(station, january(6), edit rng)
    before = copy station.kitchen
    if not station.enter(entry) { continue }
    typed = station.heading() + typed_line(entry).replace(", ", comma)
    expect night.enter(before, station.book, typed, is_more: true) == station.kitchen
  }
}

test "a line with its words in another order is refused, and never passed over" {
  var rng = random.new(each(0..20))
  station = new_station(edit rng)
  for _ in 0..20 {
    words = typed_line(new_entry(station, january(6), edit rng)).words().list()
    for first in 1..words.size {
      typed = "{station.heading()}{words[first..].join(" ")} {words[..first].join(" ")}"
      expect night.enter(station.kitchen, station.book, typed, is_more: true) fails _
    }
  }
}

test "the random entries include each kind of line, both accepted and refused" {
  var seen = Map<(Text, Bool), Int>()
  for seed in 0..40 {
    var rng = random.new(seed)
    for (entry, is_accepted) in fortnight(edit rng) { seen.increment((kind(entry), is_accepted)) }
  }

  expect seen.size == 2 * 19 and seen.all((_, count) => count >= 5)
}

// Returns each line that was tried, and whether it was accepted.
fn fortnight(edit rng: Rng) -> List<(Entry, Bool)> {
  var station = Station(new_book(edit rng), january(0)), tried = List<(Entry, Bool)>()
  for _ in 1..=14 {
    station.next_night()
    if rng.chance(0.1) { station.book = new_book(edit rng) }
    for _ in 0..rng.below(24) {
      entry = new_entry(station, station.ledger.today, edit rng)
      tried.push((entry, station.enter(entry)))
    }
  }

  tried
}

fn kind(entry: Entry) -> Text {
  match entry {
    :made(_, _, [_, ..], _) => "made from"
    :made(_, _, _, some(_)) => "made with a date"
    :made(_, :weight(_), _, _) => "made by weight"
    :made(_, _, _, _) => "made"
    :served(_, _, from) => if from.is_empty() { "served" } else { "served from" }
    :tossed(_, part) => if part is none { "tossed" } else { "tossed part" }
    :froze(_, part) => if part is none { "froze" } else { "froze part" }
    :thawed(_) => "thawed"
    :benched(_) => "thawed on the bench"
    :remixed(_, part, _) => if part is none { "remixed" } else { "remixed part" }
    :weighed(_, _) => "weighed"
    :found(_, _, _, frozen, _) => if frozen is none { "found" } else { "found frozen" }
    :covers(_, _) => "covers"
    :preorder(_, _, _) => "preorder"
    :expected(_, _) => "expect"
  }
}
