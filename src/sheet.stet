// Drafts tonight's entry as if the day went just as the list says, for the chef to correct.
import ./book { Book }
import ./plan { Plan, Step }
import ./planner { Outlook }
import ./tub { Tub }
import ./units { date_text }

pub fn draft(book: Book, outlook: Outlook) -> Text {
  Outlook { today, plan, .. } = outlook
  var text = "night {date_text(today)}\n"
  text += "# This is what was planned. Change it to what happened, and add any new bookings.\n"
  for lost in plan.tubs.filter(each => each.is_lost(today)) { text += "tossed {reference(lost)}\n" }
  for step in plan.steps_on(today) { text += "{entry_line(book, plan, step)}\n" }
  text
}

fn entry_line(book: Book, plan: Plan, step: Step) -> Text {
  match step.task {
    :thaw(at) => "thawed {reference(plan.tubs[at])}"
    :serve(dessert, portions) => "served {portions} {dessert}"
    :make(at, batches) => {
      recipe = book.recipes[plan.tubs[at].name]
      var line = "made {batches} {if batches == 1 { "batch" } else { "batches" }} {recipe.name}"
      if recipe.inherits_dates {
        for draw in step.draws { line += ", from {reference(plan.tubs[draw.at])}" }
      }

      line
    }
  }
}

fn reference(source: Tub) -> Text {
  if source.number == tub.unnumbered { "new {source.name}" } else { "#{source.number}" }
}
