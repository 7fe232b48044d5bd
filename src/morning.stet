// Writes the morning list.
import unicode
import ./book { Book, Ingredient }
import ./due { days_shown }
import ./labels { section }
import ./plan { Plan, Step }
import ./planner { Outlook, Shortage }
import ./tub { Tub }
import ./units { Day, Weight, day_text, weight_text }

pub fn list(book: Book, outlook: Outlook) -> Text {
  Outlook { today, next_open, plan, shortages } = outlook
  "MORNING LIST for {day_text(today)} {units.year(today)}\n"
    + section("SHORT", unicode.format_table(shortages.map(shortage_row), []))
    + section("DISCARD", discards(plan, today))
    + section("THAW", thaws(plan, today))
    + section("USE FIRST", first_to_use(plan, today, next_open))
    + section("MAKE, in this order", preparations(book, plan, today))
    + section("SET ASIDE FOR SERVICE", service(book, plan, today))
    + section("COMING UP", later_work(plan, today))
}

fn shortage_row(shortage: Shortage) -> List<Text> {
  Shortage { order, booked, planned, cause } = shortage
  reason = match cause {
    :too_late(component) => "no more {component} can be ready in time"
    :off_the_menu => "it's no longer in recipes.txt"
  }

  var figures = "only {planned} of {order.portions}"
  if booked < order.portions { figures += " ({booked} booked)" }
  [day_text(order.day), order.dessert, figures, reason]
}

fn tub_row(tub: Tub, grams: Weight, remark: Str) -> List<Text> {
  ["#{tub.number}", tub.name, weight_text(grams), remark]
}

fn tub_table(rows: [List<Text>]) -> Text { unicode.format_table(rows, [:right, :left, :right]) }

fn discards(plan: Plan, today: Day) -> Text {
  tub_table(plan.tubs.filter(tub => tub.is_lost(today)).map(tub => {
    reason = if tub.use_by < today {
      "its last day was {day_text(tub.use_by)}"
    } else {
      "it would expire before it's ready"
    }

    tub_row(tub, tub.grams, reason)
  }))
}

fn thaws(plan: Plan, today: Day) -> Text {
  var rows = List<List<Text>>()
  for step in plan.steps_on(today) {
    :thaw(at) = step.task else continue
    rows.push(tub_row(plan.tubs[at], plan.filled[at], dates(plan.tubs[at], today)))
  }

  tub_table(rows)
}

fn dates(tub: Tub, today: Day) -> Text {
  "ready {when(tub.ready, today)}, use by {when(tub.use_by, today)}"
}

fn when(day: Day, today: Day) -> Text {
  if day == today { "today" } else { day_text(day) }
}

// Lists the tubs that expire before the next open day, or that have a fresher one beside them.
fn first_to_use(plan: Plan, today: Day, next_open: Day) -> Text {
  usable = plan.tubs.filter(tub => tub.is_usable(today))
  var urgent = List<Size>()
  for at, candidate in plan.tubs {
    if candidate.number == tub.unnumbered or not candidate.is_usable(today) { continue }
    has_fresher =
      usable.any(other => other.name == candidate.name and other.use_by > candidate.use_by)
    if has_fresher or candidate.use_by < next_open { urgent.push(at) }
  }

  tub_table(urgent.sorted_by(at => plan.tubs[at].use_by).map(at => {
    left = plan.tubs[at]
    spare = if left.grams == 0 { "all spoken for" } else { "{weight_text(left.grams)} to spare" }
    tub_row(left, plan.filled[at], "use by {when(left.use_by, today)}, {spare}")
  }))
}

fn preparations(book: Book, plan: Plan, today: Day) -> Text {
  var text = "", number = 0
  for step in plan.steps_on(today) {
    :make(at, batches) = step.task else continue
    made = plan.tubs[at]
    number += 1
    amount = "{batches.with_noun("batch", "batches")} ({weight_text(plan.filled[at])})"
    text += "{number}. {made.name}, {amount}: {dates(made, today)}\n"
    text += ingredient_lines(
      book,
      plan,
      step,
      book.recipes[made.name].ingredients_for(plan.filled[at]),
    )
  }

  if number == 0 { "Nothing today.\n" } else { text }
}

fn service(book: Book, plan: Plan, today: Day) -> Text {
  var text = ""
  for step in plan.steps_on(today) {
    :serve(dessert, portions) = step.task else continue
    text += "{portions} {dessert}\n"
    text += ingredient_lines(book, plan, step, book.desserts[dessert].ingredients_for(portions))
  }

  text
}

// Lists what a step takes from tubs, and then from the pantry.
fn ingredient_lines(book: Book, plan: Plan, step: Step, ingredients: [Ingredient]) -> Text {
  var text = ""
  for draw in step.draws {
    source = plan.tubs[draw.at]
    label = if source.number == tub.unnumbered { "today's batch" } else { "#{source.number}" }
    text += ingredient_line(draw.grams, "{source.name} from {label}")
  }

  for ingredient in ingredients {
    if not book.recipes.has(ingredient.name) {
      text += ingredient_line(ingredient.grams, ingredient.name)
    }
  }

  text
}

fn ingredient_line(grams: Weight, what: Str) -> Text {
  "{weight_text(grams).pad_start(11)}  {what}\n"
}

fn later_work(plan: Plan, today: Day) -> Text {
  var rows = List<List<Text>>()
  for day in today + 1..today + days_shown {
    var heading = day_text(day)
    for step in plan.steps_on(day) {
      work = match step.task {
        :thaw(at) => "thaw #{plan.tubs[at].number} {plan.tubs[at].name}"
        :make(at, _) => "make {weight_text(plan.filled[at])} {plan.tubs[at].name}"
        :serve(_, _) => continue
      }

      rows.push([replace(edit heading, ""), work])
    }
  }

  unicode.format_table(rows, [])
}
