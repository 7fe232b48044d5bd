// An account of the kitchen that's kept apart from the program, from README.md and NOTES.md. It
// calls none of the program's code, and counts the nights off one by one where that works out
// dates.
import ./book { Book, Ingredient, Recipe }
import ./units { Day }

pub type Tenths = Int  // Of a gram.
pub type Label = number(Int) | new(name: Text)
pub type Amount = batches(Int) | weight(Tenths)

// A line of a night's entry. A `part` of none is the whole tub.
pub type Entry =
  | made(name: Text, amount: Amount, from: List<Label>, use_by: Day?)
  | served(name: Text, portions: Int, from: List<Label>)
  | tossed(tub: Label, part: Tenths?)
  | froze(tub: Label, part: Tenths?)
  | thawed(tub: Label)
  | benched(tub: Label)
  | remixed(tub: Label, part: Tenths?, into: Label)
  | weighed(tub: Label, weight: Tenths)
  | found(name: Text, weight: Tenths, made: Day, frozen: Day?, use_by: Day?)
  | covers(day: Day, guests: Int)
  | preorder(day: Day, name: Text, portions: Int)
  | expected(day: Day, guests: Int?)  // With none, the day is closed.

// Two such lines can't be in one entry.
pub fn books_the_same(first: Entry, second: Entry) -> Bool {
  match (first, second) {
    (:covers(day, _), :covers(other_day, _)) => day == other_day
    (:preorder(day, name, _), :preorder(other_day, other, _)) => day == other_day and name == other
    (:expected(day, _), :expected(other_day, _)) => day == other_day
    else => false
  }
}

// The program has to refuse the line too. The ledger may be partly changed.
pub data Refused {}

fn refuse_unless(is_allowed: Bool) {
  if not is_allowed { fail Refused {} }
}

pub type History = never_frozen | frozen | thawed

pub data Jar {
  number: Int,
  name: Text,
  weight: Tenths,
  made: Day,
  nights_to_wait: Int,     // This and the next count down each night, except in the freezer.
  days_left: Int,          // It counts today.
  inherited: Day? = none,  // Nothing puts off this or the next.
  freezer_date: Day = no_deadline,
  nights_to_thaw: Int = 0,  // What its recipe gave when it was frozen.
  is_traced: Bool,  // The dates of all that went into it were noted, or something stands for them.
  history: History = :never_frozen,
  was_on_bench: Bool = false,
  is_new: Bool = true,  // It was filled with something made today, whatever has been added since.
}

const no_deadline = 1_000_000

fn Jar.pass_night(edit self) {
  @is_new = false
  if @history is :frozen { return }
  @nights_to_wait -= 1
  @days_left -= 1
}

pub fn Jar.last_day(self, today: Day) -> Day {
  deadline = min(@inherited else no_deadline, @freezer_date)
  if @history is :frozen { deadline } else { min(deadline, today + @days_left - 1) }
}

pub fn Jar.is_usable(self, today: Day) -> Bool {
  @history is not :frozen and @nights_to_wait <= 0 and today <= @last_day(today)
}

// Takes it out of the freezer, waits until it's ready, and sees whether it's still good.
pub fn Jar.is_rubbish(take self, today: Day) -> Bool {
  var day = today
  if @history is :frozen { @history = :thawed }
  while @nights_to_wait > 0 {
    @pass_night()
    day += 1
  }

  not @is_usable(day)
}

fn Jar.inherit(edit self, date: Day) { @inherited = min(@inherited else date, date) }

// If it was made before its recipe inherited, its label stands for the date that nobody noted.
fn Jar.trace(edit self, recipe: Recipe, today: Day) {
  if @is_traced or not recipe.inherits_dates { return }
  @inherit(@last_day(today))
  @is_traced = true
}

fn Jar.freeze(edit self, recipe: Recipe, today: Day) {
  freezing = recipe.freezing else fail Refused {}
  refuse_unless(@history is :never_frozen and not @is_rubbish(today))
  @trace(recipe, today)
  @freezer_date = today + freezing.keeps - 1
  @history = :frozen

  // The nights of thawing aren't rest, but they count against its life like any in the fridge.
  @nights_to_wait = max(@nights_to_wait, 0) + freezing.thaws
  @nights_to_thaw = freezing.thaws
}

pub data Ledger {
  today: Day,
  jars: List<Jar> = [],
  last_number: Int = 0,
  covers: Map<Day, Int> = Map(),
  preorders: Map<(Day, Text), Int> = Map(),
  expected: Map<Day, Int?> = Map(),
}

// Returns the guests that the day's `expect` or `usual` line gives, or none if it says closed.
fn Ledger.usual_guests(self, book: Book, day: Day) -> Int? {
  if @expected.has(day) { return @expected[day] }
  if book.usual.on(day) is :covers(guests) { guests } else { none }
}

fn Ledger.is_booked(self, day: Day) -> Bool {
  (@covers.get(day) else 0) > 0 or @preorders.any((key, portions) => key.0 == day and portions > 0)
}

pub fn Ledger.is_open(self, book: Book, day: Day) -> Bool {
  @usual_guests(book, day) is not none or @is_booked(day)
}

pub fn Ledger.guests(self, book: Book, day: Day) -> Int {
  max(@usual_guests(book, day) else 0, @covers.get(day) else 0)
}

pub fn Ledger.pass_night(edit self) {
  @today += 1
  for edit jar in @jars { jar.pass_night() }
}

pub fn Ledger.next_open(self, book: Book) -> Day {
  var day = @today + 1
  while not @is_open(book, day) { day += 1 }
  day
}

fn Ledger.last_open(self, book: Book, day: Day) -> Day {
  if @is_open(book, day) { day } else { @last_open(book, day - 1) }
}

fn Ledger.portions_for(self, book: Book, day: Day, dessert: Str, guests: Int) -> Int {
  (guests * book.desserts[dessert].sells + 99) / 100 + (@preorders.get((day, dessert)) else 0)
}

pub fn Ledger.portions_booked(self, book: Book, day: Day, dessert: Str) -> Int {
  @portions_for(book, day, dessert, @covers.get(day) else 0)
}

pub fn Ledger.portions_wanted(self, book: Book, day: Day, dessert: Str) -> Int {
  @portions_for(book, day, dessert, @guests(book, day))
}

// Returns the portions that the list for `morning` has to plan or report.
pub fn Ledger.portions_due(self, book: Book, day: Day, dessert: Str, morning: Day) -> Int {
  is_due = @could_begin_by(morning + 6, book, book.desserts[dessert].ingredients, day, day)
  if is_due { @portions_wanted(book, day, dessert) } else { 0 }
}

// Says whether a mix or a thaw for what's needed on `day` could fall on `last_day` or before it.
fn Ledger.could_begin_by(
  self,
  last_day: Day,
  book: Book,
  needed: [Ingredient],
  day: Day,
  through: Day,
) -> Bool {
  day <= last_day or needed.any(each => {
    recipe = book.recipes.get(each.name) else return false
    frozen = @jars.filter(jar => jar.name == each.name and jar.history is :frozen)
    made = @day_to_make(book, recipe, 0, day, through) else @last_open(book, day - recipe.rests)
    good_on = if recipe.inherits_dates { through } else { made }
    frozen.any(jar => @last_open(book, day - jar.nights_to_wait) <= last_day)
      or @could_begin_by(last_day, book, recipe.ingredients, made, good_on)
  })
}

// Says whether these could be made from `first` on, to be ready on `day` and good on `through`.
pub fn Ledger.could_make(
  self,
  book: Book,
  needed: [Ingredient],
  first: Day,
  day: Day,
  through: Day,
) -> Bool {
  needed.all(each => {
    recipe = book.recipes.get(each.name) else return true
    @day_to_make(book, recipe, first, day, through) is not none
  })
}

// Tries every open day, from the latest.
fn Ledger.day_to_make(
  self,
  book: Book,
  recipe: Recipe,
  first: Day,
  day: Day,
  through: Day,
) -> Day? {
  for made in reverse first..=day - recipe.rests {
    if made + recipe.keeps <= through { break }
    good_on = if recipe.inherits_dates { through } else { made }
    if @is_open(book, made) and @could_make(book, recipe.ingredients, first, made, good_on) {
      return made
    }
  }

  none
}

pub fn Ledger.enter(edit self, book: Book, entry: Entry) {
  match entry {
    :made(name, amount, from, use_by) => @make(book, book.recipes[name], amount, from, use_by)
    :served(name, portions, from) => {
      _ = @use_up(book, book.desserts[name].ingredients, portions, 1, from)
    }
    :tossed(tub, part) => _ = @scoop(@find(tub), part)
    :froze(tub, part) => @freeze(book, @find(tub), part)
    :thawed(tub) => @thaw(@find(tub))
    :benched(tub) => {
      at = @find(tub)
      @thaw(at)
      @jars[at].nights_to_wait -= @jars[at].nights_to_thaw
      @jars[at].was_on_bench = true
    }
    :remixed(tub, part, into) => @remix(book, @find(tub), part, @find(into))
    :weighed(tub, weight) => {
      at = @find(tub)
      @jars[at].weight = weight
    }
    :found(name, weight, made, frozen, use_by) => {
      @add_found(book.recipes[name], weight, made, frozen, use_by)
    }
    :covers(day, guests) => {
      refuse_unless(day > @today and (guests == 0 or @is_open(book, day)))
      @covers[day] = guests
    }
    :preorder(day, name, portions) => {
      refuse_unless(day > @today and (portions == 0 or @is_open(book, day)))
      @preorders[(day, name)] = portions
    }
    :expected(day, guests) => {
      refuse_unless(day > @today and (guests is not none or not @is_booked(day)))
      @expected[day] = guests
    }
  }

  @jars.retain(jar => jar.weight > 0)
}

fn Ledger.find(self, label: Label) -> Size {
  found = @jars.find_last_where(jar => match label {
    :number(number) => jar.number == number
    :new(name) => jar.name == name and jar.is_new and jar.history is not :frozen
  })

  found else fail Refused {}
}

// Adds a jar that's just been made from the `sources`, and returns its position.
pub fn Ledger.fill(edit self, recipe: Recipe, weight: Tenths, sources: [Jar]) -> Size {
  @last_number += 1
  var jar = Jar {
    number: @last_number,
    name: recipe.name,
    weight,
    made: @today,
    nights_to_wait: recipe.rests,
    days_left: recipe.keeps,
    is_traced: recipe.inherits_dates,
  }

  for source in sources {
    if recipe.inherits_dates { jar.inherit(source.last_day(@today)) }
  }

  @jars.push(jar)
  @jars.size - 1
}

fn Ledger.make(edit self, book: Book, recipe: Recipe, amount: Amount, from: [Label], use_by: Day?) {
  weight = match amount {
    :batches(batches) => batches * recipe.batch.units
    :weight(tenths) => tenths
  }

  refuse_unless(weight > 0)
  said = from.map(label => @jars[@find(label)].name)
  sources = @use_up(book, recipe.ingredients, weight, recipe.batch.units, from)
  for source in sources {
    is_too_old = recipe.inherits_dates and source.last_day(@today) < @today + recipe.rests
    refuse_unless(said.has(source.name) or not is_too_old)
  }

  at = @fill(recipe, weight, sources)
  if use_by is some(date) { @jars[at].inherit(date) }
}

// Takes `times / per` of each ingredient, and returns the jars that it dipped into.
fn Ledger.use_up(
  edit self,
  book: Book,
  ingredients: [Ingredient],
  times: Int,
  per: Int,
  from: [Label],
) -> List<Jar> {
  named = from.map(label => @jars[@find(label)])
  for jar in named {
    refuse_unless(jar.is_usable(@today) and ingredients.any(each => each.name == jar.name))
  }

  var sources = List<Jar>()
  for ingredient in ingredients {
    if not book.recipes.has(ingredient.name) { continue }
    chosen = named.filter(jar => jar.name == ingredient.name)
    choices = if chosen.is_empty() {
      @jars.filter(jar => jar.name == ingredient.name)
    } else {
      chosen
    }

    var missing = (ingredient.grams.units * times + per - 1) / per
    for jar in choices.sorted_by(each => (each.last_day(@today), each.number)) {
      at = @find(:number(jar.number))
      if missing == 0 or not jar.is_usable(@today) { continue }
      taken = @scoop(at, min(missing, @jars[at].weight))
      missing -= taken.weight
      sources.push(taken)
    }

    refuse_unless(missing == 0)
  }

  sources
}

// Returns what was taken out, as a jar with the same label.
pub fn Ledger.scoop(edit self, at: Size, part: Tenths?) -> Jar {
  weight = part else @jars[at].weight
  refuse_unless(weight <= @jars[at].weight)
  @jars[at].weight -= weight
  Jar { ..@jars[at], weight }
}

fn Ledger.freeze(edit self, book: Book, at: Size, part: Tenths?) {
  var jar = @scoop(at, part)
  jar.freeze(book.recipes[jar.name], @today)
  if @jars[at].weight == 0 {
    @jars[at] = jar
  } else {
    @last_number += 1
    @jars.push(Jar { ..jar, number: @last_number, is_new: false })
  }
}

pub fn Ledger.thaw(edit self, at: Size) {
  refuse_unless(@jars[at].history is :frozen)
  @jars[at].history = :thawed
}

fn Ledger.remix(edit self, book: Book, at: Size, part: Tenths?, into: Size) {
  var poured = @scoop(at, part)
  edit jar = @jars[into]
  refuse_unless(at != into and poured.name == jar.name)
  refuse_unless(poured.history is not :frozen and jar.history is not :frozen)
  poured.trace(book.recipes[jar.name], @today)
  jar.trace(book.recipes[jar.name], @today)
  jar.weight += poured.weight
  jar.made = min(jar.made, poured.made)
  jar.nights_to_wait = max(jar.nights_to_wait, poured.nights_to_wait)
  jar.days_left = min(jar.days_left, poured.days_left)
  jar.freezer_date = min(jar.freezer_date, poured.freezer_date)
  if poured.inherited is some(date) { jar.inherit(date) }
  jar.is_traced = jar.is_traced and poured.is_traced
  if poured.history is :thawed { jar.history = :thawed }
}

// Lives through the jar's days from when it was made.
fn Ledger.add_found(
  edit self,
  recipe: Recipe,
  weight: Tenths,
  made: Day,
  frozen: Day?,
  use_by: Day?,
) {
  refuse_unless(made <= (frozen else made) and (frozen else made) <= @today)
  refuse_unless(use_by is not none or not recipe.inherits_dates)
  at = @fill(recipe, weight, [])
  edit jar = @jars[at]
  jar.made = made
  if use_by is some(date) { jar.inherit(date) }
  for day in made..=@today {
    if day > made { jar.pass_night() }
    if frozen == day { jar.freeze(recipe, day) }
  }
}

pub fn printed(weight: Tenths) -> Text {
  "{(weight / 10).with_commas()}{if weight % 10 == 0 { "" } else { ".{weight % 10}" }} g"
}

pub fn described(jar: Jar) -> Text { "#{jar.number} {jar.name} {printed(jar.weight)}" }
