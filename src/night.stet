// Reads a night's entry, and applies its lines in order. README.md describes them.
import ./book { Book, Recipe }
import ./bookings { Booking }
import ./kitchen { Kitchen }
import ./line { Line, each_line }
import ./mistake { Mistake }
import ./shelf { stock_of }
import ./tub { Tub }
import ./units { Day, Grams, date_text, weight_text }

type Figure = covers | preorder(dessert: Text) | expected

// What an entry has booked or expected so far.
type Figures = Set<(Day, Figure)>

// Returns the kitchen after the entry. `is_more` allows adding to the last night that was entered.
pub fn enter(before: Kitchen?, book: Book, entry: Str, is_more: Bool = false) -> Kitchen {
  var after: Kitchen? = none, figures: Figures = Set()
  each_line(entry, names_tubs: true, read: (edit line, _) => {
    if edit after is some(kitchen) {
      apply(edit kitchen, book, edit line, edit figures)
      kitchen.tubs.retain(tub => tub.grams > 0)
    } else {
      if not line.eat("night") { fail no_date() }
      after = begin_night(before, book, line.day(), is_more)
    }
  })

  after else fail no_date()
}

fn no_date() -> Mistake {
  Mistake("an entry begins with its date, as in 'night 2027-01-08'")
}

fn begin_night(before: Kitchen?, book: Book, night: Day, is_more: Bool) -> Kitchen {
  // A night is entered again only on purpose, and the tubs are carried over as they were.
  claim if succeeds and before is some(last) {
    result.night == night
      and result.tubs == last.tubs
      and (night > last.night or (is_more and night == last.night))
  }

  kitchen = before else return Kitchen { night }
  if night != kitchen.night { kitchen.check_next_day(book, night) }
  if night == kitchen.night and not is_more {
    fail Mistake("{date_text(night)} has been entered already. Add to it with --more, or undo it")
  }

  var next = Kitchen { ..kitchen, night }
  next.bookings.retain((day, _) => day > night)
  if night != kitchen.night { next.new_numbers.clear() }
  next
}

type Verb = made | served | tossed | froze | thawed | remixed | weighed | found | booked | expect

fn apply(edit kitchen: Kitchen, book: Book, edit line: Line, edit figures: Figures) {
  // No kind of line makes an inherited date later, or swaps a tub for another.
  claim if succeeds {
    kitchen.tubs.size >= (old kitchen.tubs).size and every at, before in old kitchen.tubs {
      after = kitchen.tubs[at]
      after.number == before.number and after.inherits_from(before)
    }
  }

  match read_verb(edit line) {
    :made => made(edit kitchen, book, edit line)
    :served => served(edit kitchen, book, edit line)
    :tossed => tossed(edit kitchen, edit line)
    :froze => froze(edit kitchen, book, edit line)
    :thawed => thawed(edit kitchen, book, edit line)
    :remixed => remixed(edit kitchen, book, edit line)
    :weighed => weighed(edit kitchen, edit line)
    :found => found(edit kitchen, book, edit line)
    :booked => booked(edit kitchen, book, edit line, edit figures)
    :expect => expected(edit kitchen, edit line, edit figures)
  }
}

fn read_verb(edit line: Line) -> Verb {
  for verb in Verb.all {
    if line.eat(verb.name) { return verb }
  }

  if line.eat_symbol("#") {
    fail Mistake("say what happened first, as in 'tossed #3'. A comment needs a space after its #")
  }

  fail Mistake("expected one of: {Verb.all.map(verb => verb.name).join(", ")}")
}

// made 2 batches praline diplomat, from #3, use by 2027-01-10
fn made(edit kitchen: Kitchen, book: Book, edit line: Line) {
  (recipe, grams) = if line.count_of("batch", "batches") is some(batches) {
    listed = book.recipe(line.name())
    (listed, units.scale(listed.batch, batches))
  } else {
    weight = line.grams()
    (book.recipe(line.name()), weight)
  }

  if grams == 0 { fail Mistake("leave out what wasn't made") }

  var named = List<Tub>(), dates = List<Day>()
  while line.eat_symbol(",") {
    if line.eat("use by") {
      dates.push(line.day())
    } else {
      named.push(read_source(kitchen, edit line))
    }
  }

  kitchen.make(book, recipe, grams, named)
  for date in dates { kitchen.tubs[kitchen.tubs.size - 1].inherit(date) }
}

// served 12 lemon tart, from #3
fn served(edit kitchen: Kitchen, book: Book, edit line: Line) {
  claim if succeeds { Kitchen.serve returned _ }

  portions = line.count()
  dessert = book.dessert(line.name())
  var named = List<Tub>()
  while line.eat_symbol(",") { named.push(read_source(kitchen, edit line)) }
  kitchen.serve(book, dessert, portions, named)
}

// tossed 200 g of #3
fn tossed(edit kitchen: Kitchen, edit line: Line) {
  (at, grams) = read_part(kitchen, edit line)
  kitchen.tubs[at].grams -= grams
}

// No gram is gained or lost, and an inherited date goes with the grams that leave its tub.
spec fn only_moves_grams(before: [Tub], after: [Tub]) -> Bool {
  after.size >= before.size
    and (every name: Text { stock_of(after, name) == stock_of(before, name) })
    and every from, source in before {
      every to, target in after {
        is_fuller = to >= before.size or target.grams > before[to].grams
        if after[from].grams < source.grams and is_fuller { target.inherits_from(source) }
      }
    }
}

// froze 400 g of new sweet dough
fn froze(edit kitchen: Kitchen, book: Book, edit line: Line) {
  claim if succeeds { only_moves_grams(old kitchen.tubs, kitchen.tubs) }

  (at, grams) = read_part(kitchen, edit line)
  recipe = book.recipe(kitchen.tubs[at].name)
  if grams == kitchen.tubs[at].grams { return freeze(edit kitchen.tubs[at], recipe, kitchen.night) }

  number = kitchen.next_number()
  var part = kitchen.tubs[at].split(number, grams)
  freeze(edit part, recipe, kitchen.night)
  kitchen.tubs.push(part)
}

fn freeze(edit tub: Tub, recipe: Recipe, day: Day) {
  // A tub that was made before its recipe inherited gains nothing.
  claim if recipe.inherits_dates and not old tub.is_traced { tub.use_by <= old tub.use_by }

  freezing = recipe.freezing else fail Mistake("the recipe for {recipe.name} has no 'freezes' line")
  tub.catch_up_with(recipe)
  tub.freeze(freezing, day)
}

// thawed #3, on the bench
fn thawed(edit kitchen: Kitchen, book: Book, edit line: Line) {
  at = read_tub(kitchen, edit line)
  edit tub = kitchen.tubs[at]
  if tub.state is not :frozen(_) { fail Mistake("#{tub.number} isn't frozen") }
  if line.eat_clause("on the bench") {
    tub.thaw_on_bench(book.recipes.get(tub.name), kitchen.night)
  } else {
    tub.thaw(kitchen.night)
  }
}

// remixed #3 into #7
fn remixed(edit kitchen: Kitchen, book: Book, edit line: Line) {
  claim if succeeds { only_moves_grams(old kitchen.tubs, kitchen.tubs) }

  (source, grams) = read_part(kitchen, edit line)
  _ = line.eat_symbol(",")  // As in "new praline, into #7".
  if not line.eat("into") {
    fail Mistake("expected two tubs, as in 'remixed #3 into #7'")
  }

  target = read_tub(kitchen, edit line)
  if target == source { fail Mistake("a tub can't be remixed into itself") }

  var part = kitchen.tubs[source].split(kitchen.tubs[target].number, grams)
  if book.recipes.get(part.name) is some(recipe) {
    part.catch_up_with(recipe)
    kitchen.tubs[target].catch_up_with(recipe)
  }

  kitchen.tubs[target].remix(part)
}

// weighed 450 g in #3
fn weighed(edit kitchen: Kitchen, edit line: Line) {
  grams = line.grams()
  if not line.eat("in") { fail Mistake("expected a tub, as in 'weighed 450 g in #3'") }
  at = read_tub(kitchen, edit line)
  kitchen.tubs[at].grams = grams
}

// found 600 g puff pastry, made 2027-01-02, frozen 2027-01-04, use by 2027-02-01
fn found(edit kitchen: Kitchen, book: Book, edit line: Line) {
  grams = line.grams()
  recipe = book.recipe(line.name())
  made_on = line.day_after("made") else fail Mistake("expected its date, as in ', made 2027-01-08'")
  frozen_on = line.day_after("frozen")
  if not made_on <= (frozen_on else made_on) <= kitchen.night {
    fail Mistake("it can't have been made or frozen after tonight, or frozen before it was made")
  }

  var tub = Tub(kitchen.next_number(), recipe, grams, made_on, [])
  if line.day_after("use by") is some(day) {
    tub.inherit(day)
  } else if recipe.inherits_dates {
    fail Mistake("{recipe.name} inherits its date, so give that too, as in ', use by 2027-01-08'")
  }

  if frozen_on is some(day) { freeze(edit tub, recipe, day) }
  kitchen.add(tub)
}

// booked 2027-01-09 40 covers, or booked 2027-01-09 6 lemon tart
fn booked(edit kitchen: Kitchen, book: Book, edit line: Line, edit figures: Figures) {
  day = line.day()
  if day <= kitchen.night { fail Mistake("a booking has to be for a day after tonight") }

  is_open = kitchen.calendar(book).is_open(day)
  edit booking = kitchen.bookings.get_or_insert(day, Booking {})
  if line.count_of("cover", "covers") is some(covers) {
    if covers > 0 and not is_open { fail closed_to_bookings(day) }
    add_figure(edit figures, day, :covers)
    booking.covers = covers
    return
  }

  portions = line.count()
  name = line.name()
  if portions > 0 and not is_open { fail closed_to_bookings(day) }
  add_figure(edit figures, day, :preorder(name))

  // A preorder can be canceled even if its dessert has left the menu.
  if portions == 0 and booking.preorders.swap_remove(name) is not none { return }
  booking.preorders[book.dessert(name).name] = portions
}

fn closed_to_bookings(day: Day) -> Mistake {
  Mistake("{date_text(day)} is closed. To open it, put 'expect {date_text(day)} 0 covers' first")
}

// expect 2027-02-15 30 covers, or expect 2027-01-26 closed
fn expected(edit kitchen: Kitchen, edit line: Line, edit figures: Figures) {
  day = line.day()
  if day <= kitchen.night { fail Mistake("'expect' has to be for a day after tonight") }

  trade = line.trade()
  edit booking = kitchen.bookings.get_or_insert(day, Booking {})
  if trade is :closed and booking.has_any() {
    fail Mistake("{date_text(day)} can't be closed until its bookings are canceled")
  }

  add_figure(edit figures, day, :expected)
  booking.expected = trade
}

// A second figure could be meant to replace the first or to add to it, so it's refused.
fn add_figure(edit figures: Figures, day: Day, figure: Figure) {
  if figures.add((day, figure)) { return }
  subject: Text = match figure {
    :covers => "books covers"
    :preorder(dessert) => "books {dessert}"
    :expected => "says what to expect"
  }

  fail Mistake("this entry {subject} for {date_text(day)} twice, so give one total")
}

// Reads a whole tub, or a part such as "200 g of #3". Returns its position and the weight.
fn read_part(kitchen: Kitchen, edit line: Line) -> (Size, Grams) {
  part: Grams? = if line.is_at_number() { line.grams() } else { none }
  _ = line.eat("of")
  at = read_tub(kitchen, edit line)
  tub = kitchen.tubs[at]
  grams = part else tub.grams
  if grams > tub.grams {
    fail Mistake("#{tub.number} only holds {weight_text(tub.grams)}")
  }

  (at, grams)
}

fn read_source(kitchen: Kitchen, edit line: Line) -> Tub {
  if not line.eat("from") {
    fail Mistake("expected a tub after the comma, as in 'from #3'")
  }

  kitchen.tubs[read_tub(kitchen, edit line)]
}

// Reads "#3", or "new praline" for today's tub, whose number the chef doesn't know yet. Returns its
// position.
fn read_tub(kitchen: Kitchen, edit line: Line) -> Size {
  if line.eat("new") {
    name = line.name()
    return kitchen.tubs.find_last_where(
      tub => tub.name == name
        and kitchen.new_numbers.has(tub.number)
        and tub.state is not :frozen(_)
    ) else fail Mistake("there's no {name} from today in the fridge")
  }

  if not line.eat_symbol("#") { fail Mistake("expected a tub, as in '#3' or 'new praline'") }
  number = line.number()
  kitchen.tubs.find_where(tub => tub.number == number)
    else fail Mistake("there's no tub #{number}, or it's empty")
}
