import ./helpers { example_book, january, kitchen_after }
import ./mistake { Mistake }
import ./night
import ./units { date_text }

fn orders_after(nights: [(Int, Str)]) -> List<Text> {
  book = example_book()
  orders(kitchen_after(book, nights).bookings, book)
    .map(order => "{order.day - january(0)}: {order.portions} {order.dessert}")
}

test "guests order their share of each dessert, rounded up, and preorders come on top" {
  expect orders_after([
    (1, "booked 2027-01-09 41 covers\nbooked 2027-01-09 6 lemon tart"),
    (2, "booked 2027-01-05 2 lemon tart\nbooked 2027-01-21 50 covers"),
  ])
    == [
      "5: 2 lemon tart",
      "9: 9 millefeuille",
      "9: 17 lemon tart",
      "21: 10 millefeuille",
      "21: 13 lemon tart",
    ]
}

test "a new figure replaces the old one, and a day that's over is forgotten" {
  expect orders_after([
    (1, "booked 2027-01-02 9 covers\nbooked 2027-01-09 80 covers\nbooked 2027-01-09 6 lemon tart"),
    (2, "booked 2027-01-09 20 covers\nbooked 2027-01-09 0 lemon tart"),
  ]) == ["9: 4 millefeuille", "9: 5 lemon tart"]
}

test "odd bookings are refused" {
  booking = each(
    "2027-01-05 9 covers",
    "2027-01-06 9 fudge",
    "2027-01-06 0 fudge",
    "2027-01-06 -1 covers",
    "2027-01-06 1000001 covers",
    "9 covers",
  )
  expect orders_after([(5, "booked {booking}")]) fails Mistake { .. }
}

table Subject  | spellings: [Str; 2] {
  covers       | ["covers", "Cover"]
  tart         | ["lemon tart", "Lemon  TART"]
  millefeuille | ["millefeuille", "Millefeuille"]
}

type Few = Int where 0 <= it <= 2
data Figure { days_ahead: Few, subject: Subject, count: Few, is_respelled: Bool }

fn Figure.day(self) -> Day { january(10 + @days_ahead) }

fn Figure.typed(self) -> Text {
  spelling = @subject.spellings[if @is_respelled { 1 } else { 0 }]
  "booked {date_text(@day())} {@count} {spelling}\n"
}

fn Figure.is_in(self, bookings: Map<Day, Booking>) -> Bool {
  booking = bookings.get(@day()) else Booking {}
  @count == match @subject {
    :covers => booking.covers
    :tart | :millefeuille => booking.preorders.get(@subject.spellings[0]) else 0
  }
}

fn Figure.repeats(self, other: Figure) -> Bool {
  @days_ahead == other.days_ahead and @subject == other.subject
}

test "each figure in an entry replaces an earlier entry's, or the first repeat in it is refused" (
  earlier: List<Figure>,
  figures: List<Figure>,
) {
  book = example_book()
  var kitchen = kitchen_after(book, [(1, "")])
  for figure in earlier {
    kitchen = night.enter(kitchen, book, "night 2027-01-01\n{figure.typed()}", is_more: true)
  }

  is_more = each(false, true)
  var entry = "night {date_text(january(if is_more { 1 } else { 2 }))}\n"
  for at, figure in figures {
    entry += figure.typed()
    if figures[..at].any(other => figure.repeats(other)) {
      subject = figure.subject.spellings[0]
      complaint = "this entry books {subject} for {date_text(figure.day())} twice"
      expect night.enter(kitchen, book, entry, is_more) fails Mistake {
        message: "line {at + 2}: {complaint}, so give one total",
      }

      return
    }

    after = night.enter(kitchen, book, entry, is_more)
    expect figures[..=at].all(each => each.is_in(after.bookings))
  }
}
