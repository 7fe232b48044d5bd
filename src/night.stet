// Reads a night's entry, and applies its lines in order. README.md describes them.
import ./book { Book }
import ./kitchen { Kitchen }
import ./line { Line, each_line }
import ./mistake { Mistake }
import ./tub { Tub }
import ./units { Day, Grams, date_text, weight_text }

// Returns the kitchen after the entry. `is_more` allows adding to the last night that was entered.
pub fn enter(before: Kitchen?, book: Book, entry: Str, is_more: Bool = false) -> Kitchen {
  var after: Kitchen? = none
  each_line(entry, (edit line, _) => {
    if edit after is some(kitchen) {
      apply(edit kitchen, book, edit line)
      kitchen.tubs.retain(tub => tub.grams > 0)
    } else {
      if not line.eat("night") { fail no_date() }
      after = begin_night(before, line.day(), is_more)
    }
  })

  after else fail no_date()
}

fn no_date() -> Mistake {
  Mistake("an entry begins with its date, as in 'night 2027-01-08'")
}

fn begin_night(before: Kitchen?, night: Day, is_more: Bool) -> Kitchen {
  kitchen = before else return Kitchen { night }
  if night < kitchen.night {
    fail Mistake("a later night, {date_text(kitchen.night)}, has been entered already")
  }

  if night == kitchen.night and not is_more {
    fail Mistake("{date_text(night)} has been entered already. Add to it with --more, or undo it")
  }

  Kitchen { ..kitchen, night }
}

type Verb = made | served

fn apply(edit kitchen: Kitchen, book: Book, edit line: Line) {
  match read_verb(edit line) {
    :made => made(edit kitchen, book, edit line)
    :served => served(edit kitchen, book, edit line)
  }
}

fn read_verb(edit line: Line) -> Verb {
  for verb in Verb.all {
    if line.eat(verb.name) { return verb }
  }

  fail Mistake("expected one of: {Verb.all.map(verb => verb.name).join(", ")}")
}

// made 2 batches praline diplomat, from #3, use by 2027-01-10
fn made(edit kitchen: Kitchen, book: Book, edit line: Line) {
  (recipe, grams) = if line.count_of("batch", "batches") is some(batches) {
    listed = book.recipe(line.name())
    (listed, units.scale(listed.batch, batches))
  } else {
    weight = line.grams()
    (book.recipe(line.name()), weight)
  }

  if grams == 0 { fail Mistake("leave out what wasn't made") }

  var named = List<Tub>(), dates = List<Day>()
  while line.eat_symbol(",") {
    if line.eat("use by") {
      dates.push(line.day())
    } else {
      named.push(read_source(kitchen, edit line))
    }
  }

  kitchen.make(book, recipe, grams, named)
  for date in dates { kitchen.tubs[kitchen.tubs.size - 1].inherit(date) }
}

// served 12 lemon tart, from #3
fn served(edit kitchen: Kitchen, book: Book, edit line: Line) {
  portions = line.count()
  dessert = book.dessert(line.name())
  var named = List<Tub>()
  while line.eat_symbol(",") { named.push(read_source(kitchen, edit line)) }
  _ = kitchen.use_up(book, dessert.ingredients_for(portions), named)
}

fn read_source(kitchen: Kitchen, edit line: Line) -> Tub {
  if not line.eat("from") {
    fail Mistake("expected a tub after the comma, as in 'from #3'")
  }

  kitchen.tubs[read_tub(kitchen, edit line)]
}

// Reads "#3", or "new praline" for today's tub, whose number the chef doesn't know yet. Returns its
// position.
fn read_tub(kitchen: Kitchen, edit line: Line) -> Size {
  if line.eat("new") {
    name = line.name()
    return kitchen.tubs.find_last_where(
      tub => tub.name == name and tub.made == kitchen.night and tub.state is :fresh
    ) else fail Mistake("there's no {name} from today in the fridge")
  }

  if not line.eat_symbol("#") { fail Mistake("expected a tub, as in '#3' or 'new praline'") }
  number = line.number()
  kitchen.tubs.find_where(tub => tub.number == number)
    else fail Mistake("there's no tub #{number}, or it's empty")
}
