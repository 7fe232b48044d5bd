// Compares the printed list with what a cook finds, going by the ledger, while doing the work.
import random
import ./book_file
import ./cook
import ./helpers { example_book, january, kitchen_after, plain_lines }
import ./ledger { Jar, Ledger, described, printed }
import ./night
import ./random_kitchen
import ./sheet
import ./station { Station }

// A day's work, with the ledger as it stands in the morning and after the plan's last step.
data Workday { book: Book, outlook: Outlook, morning: Ledger, at_end: Ledger }

fn Workday.expected_list(self) -> List<Text> {
  today = @morning.today
  var ledger = copy @morning, thaws = List<Text>(), mixes = List<Text>(), plates = List<Text>()
  for step in @outlook.plan.steps.filter(each => each.day == today) {
    cook.do_step(edit ledger, @book, @outlook.plan, step)
    match step.task {
      :thaw(at) => thaws.push("{described(ledger.jars[at])} {good_for(ledger.jars[at], today)}")
      :make(at, batches) => {
        jar = ledger.jars[at]
        amount =
          "{batches} {if batches == 1 { "batch" } else { "batches" }} ({printed(jar.weight)})"
        mixes.push("{at + 1 - @morning.jars.size}. {jar.name}, {amount}: {good_for(jar, today)}")
        mixes += @weighed_out(step, @book.recipes[jar.name].ingredients, batches)
      }
      :serve(name, portions) => {
        plates.push("{portions} {name}")
        plates += @weighed_out(step, @book.desserts[name].ingredients, portions)
      }
    }
  }

  if mixes.is_empty() { mixes.push("Nothing today.") }
  title: List<Text> = ["MORNING LIST for {day_text(today)} 2027"]
  title
    + under("SHORT", @shortages())
    + under("DISCARD", @rubbish())
    + under("THAW", thaws)
    + under("USE FIRST", @urgent(ledger))
    + under("MAKE, in this order", mixes)
    + under("SET ASIDE FOR SERVICE", plates)
    + under("COMING UP", @coming_up())
}

fn under(heading: Str, lines: [Text]) -> List<Text> {
  var all: List<Text> = [heading]
  all.extend(lines)
  if lines.is_empty() { [] } else { all }
}

fn spoken(day: Day, today: Day) -> Text {
  if day == today { "today" } else { day_text(day) }
}

fn good_for(jar: Jar, today: Day) -> Text {
  "ready {spoken(today + jar.nights_to_wait, today)}, use by {spoken(jar.last_day(today), today)}"
}

fn Workday.weighed_out(self, step: Step, ingredients: [Ingredient], times: Int) -> List<Text> {
  from_tubs = step.draws.map(draw => {
    jar = @at_end.jars[draw.at]
    source = if draw.at < @morning.jars.size { "#{jar.number}" } else { "today's batch" }
    "{printed(draw.grams.units)} {jar.name} from {source}"
  })

  pantry = ingredients.filter(each => not @book.recipes.has(each.name))
  from_tubs + pantry.map(each => "{printed(each.grams.units * times)} {each.name}")
}

// The figures come from the bookings and the steps. Only the component is the planner's word.
fn Workday.shortages(self) -> List<Text> {
  var lines = List<Text>()
  for day in @morning.today..january(70) {
    for name, dessert in @book.desserts {
      var wanted = @morning.portions_due(@book, day, name, @morning.today)
      booked = @morning.portions_booked(@book, day, name)
      planned = cook.portions_served(@outlook.plan, day, name)
      short =
        @outlook.shortages.first_where(each => each.order.day == day and each.order.dessert == name)

      // A later booking may be in the plan too, if it can't be made from scratch.
      if wanted == 0
          and (planned > 0 or short is not none)
          and not @morning.could_make(@book, dessert.ingredients, @morning.today, day, day) {
        wanted = booked
      }

      if planned == wanted { continue }

      some(:too_late(component)) = short?.cause else panic("the shortage of {name} isn't reported")
      reason = "no more {component} can be ready in time"
      brackets = if booked == wanted { "" } else { " ({booked} booked)" }
      lines.push("{day_text(day)} {name} only {planned} of {wanted}{brackets} {reason}")
    }
  }

  lines
}

fn Workday.rubbish(self) -> List<Text> {
  today = @morning.today
  @morning.jars.filter(jar => jar.is_rubbish(today)).map(jar => if jar.last_day(today) < today {
    "{described(jar)} its last day was {day_text(jar.last_day(today))}"
  } else {
    "{described(jar)} it would expire before it's ready"
  })
}

// `evening` has today's new batches, and what was thawed in time to be used today.
fn Workday.urgent(self, evening: Ledger) -> List<Text> {
  today = @morning.today
  usable = evening.jars.filter(jar => jar.is_usable(today))
  var lines = List<(Day, Text)>()
  for at, jar in @morning.jars {
    last_day = evening.jars[at].last_day(today)
    has_fresher = usable.any(other => other.name == jar.name and other.last_day(today) > last_day)
    is_last_chance = last_day < @morning.next_open(@book)
    if not evening.jars[at].is_usable(today) or not (has_fresher or is_last_chance) { continue }

    left = @at_end.jars[at].weight
    spare = if left == 0 { "all spoken for" } else { "{printed(left)} to spare" }
    lines.push((last_day, "{described(jar)} use by {spoken(last_day, today)}, {spare}"))
  }

  lines.sorted_by(line => line.0).map(line => line.1)
}

fn Workday.coming_up(self) -> List<Text> {
  var lines = List<Text>(), last_shown = @morning.today
  for step in @outlook.plan.steps {
    if not @morning.today < step.day <= @morning.today + 6 { continue }
    work = match step.task {
      :thaw(at) => "thaw #{@morning.jars[at].number} {@morning.jars[at].name}"
      :make(at, batches) => {
        name = @at_end.jars[at].name
        "make {printed(batches * @book.recipes[name].batch.units)} {name}"
      }
      :serve(_, _) => continue
    }

    lines.push(if step.day == last_shown { work } else { "{day_text(step.day)} {work}" })
    last_shown = step.day
  }

  lines
}

// Throws out the rubbish, and does the day's steps.
fn Workday.evening(self) -> Ledger {
  var ledger = copy @morning
  for edit jar in ledger.jars {
    if jar.is_rubbish(@morning.today) { jar.weight = 0 }
  }

  for step in @outlook.plan.steps {
    if step.day == ledger.today { cook.do_step(edit ledger, @book, @outlook.plan, step) }
  }

  ledger.jars.retain(jar => jar.weight > 0)
  ledger
}

// Checks the list for the `morning`, and then enters its sheet and checks what that recorded.
fn work_a_day(edit station: Station, morning: Ledger) {
  book = station.book
  outlook = planner.look_ahead(book, station.kitchen, morning.today)
  workday = Workday { book, outlook, morning, at_end: cook.follow(morning, book, outlook.plan) }
  expect plain_lines(list(book, outlook)) == workday.expected_list()

  station.kitchen = night.enter(station.kitchen, book, sheet.draft(book, outlook))
  station.ledger = workday.evening()
  station.expect_agreement()
}

test "each day's list says just what the cook finds, and its sheet records just what was done" {
  var rng = random.new(each(0..300))
  var station = random_kitchen.new_station(edit rng)
  book = station.book
  for _ in 0..7 {
    var morning = copy station.ledger
    morning.pass_night()
    is_quiet =
      book.desserts.all((name, _) => morning.portions_wanted(book, morning.today, name) == 0)
    if is_quiet and rng.chance(0.3) { morning.pass_night() }  // The restaurant was closed.
    work_a_day(edit station, morning)
  }
}

test "so does each open day's, in a kitchen with a usual week and closures" {
  var rng = random.new(each(0..150))
  var station = random_kitchen.new_trading_station(edit rng)
  book = station.book
  for _ in 0..7 {
    var morning = copy station.ledger
    for _ in morning.today..station.ledger.next_open(book) { morning.pass_night() }
    expect station.kitchen.tomorrow(book.usual) == morning.today
    work_a_day(edit station, morning)
  }
}

test "a preorder whose dessert has left the menu is listed as short" {
  kitchen = kitchen_after(example_book(), [(9, "booked 2027-03-12 5 millefeuille")])
  book = book_file.parse("")
  expect list(book, planner.look_ahead(book, kitchen, january(10)))
    .contains("SHORT\n  Fri 12 Mar  millefeuille  only 0 of 5  it's no longer in recipes.txt\n")
}
