// Lists what's expected and booked for the coming days.
import unicode
import ./book { Book }
import ./bookings { Booking }
import ./calendar { Calendar }
import ./kitchen { Kitchen }
import ./labels
import ./units { Day, day_text }

// Lists the seven days after the last night, and then each later date that has lines of its own.
pub fn list(book: Book, kitchen: Kitchen) -> Text {
  first = kitchen.night + 1
  var days = List.filled_by(7, at => first + at)
  for day, booking in kitchen.bookings {
    if day >= first + 7 and (booking.expected is not none or booking.has_any()) { days.push(day) }
  }

  calendar = kitchen.calendar(book)
  rows: List<List<Text>> = days.sorted().map(day => [day_text(day), describe(book, calendar, day)])
  labels.section("WEEK from {day_text(first)} {units.year(first)}", unicode.format_table(rows, []))
    .trim_start()
}

fn describe(book: Book, calendar: Calendar, day: Day) -> Text {
  if not calendar.is_open(day) { return "closed" }

  booking = calendar.bookings.get(day) else Booking {}
  covers = calendar.covers(day)
  text = "{covers} {if covers == 1 { "cover" } else { "covers" }} ({booking.covers} booked)"
  preorders = Booking { ..booking, covers: 0 }.orders(book, day)
  if preorders.is_empty() { return text }
  "{text}, plus {preorders.map(order => "{order.portions} {order.dessert}").join(", ")}"
}
