import ./helpers { example_book, january, kitchen_after }
import ./mistake { Mistake }

fn orders_after(nights: [(Int, Str)]) -> List<Text> {
  book = example_book()
  orders(kitchen_after(book, nights).bookings, book)
    .map(order => "{order.day - january(0)}: {order.portions} {order.dessert}")
}

test "guests order their share of each dessert, rounded up, and preorders come on top" {
  expect orders_after([
    (1, "booked 2027-01-09 41 covers\nbooked 2027-01-09 6 lemon tart"),
    (2, "booked 2027-01-05 2 lemon tart\nbooked 2027-01-21 50 covers"),
  ])
    == [
      "5: 2 lemon tart",
      "9: 9 millefeuille",
      "9: 17 lemon tart",
      "21: 10 millefeuille",
      "21: 13 lemon tart",
    ]
}

test "a new figure replaces the old one, and a day that's over is forgotten" {
  expect orders_after([
    (1, "booked 2027-01-02 9 covers\nbooked 2027-01-09 80 covers\nbooked 2027-01-09 6 lemon tart"),
    (2, "booked 2027-01-09 20 covers\nbooked 2027-01-09 0 lemon tart"),
  ]) == ["9: 4 millefeuille", "9: 5 lemon tart"]
}

test "odd bookings are refused" {
  booking = each(
    "2027-01-05 9 covers",
    "2027-01-06 9 fudge",
    "2027-01-06 0 fudge",
    "2027-01-06 -1 covers",
    "2027-01-06 1000001 covers",
    "9 covers",
  )
  expect orders_after([(5, "booked {booking}")]) fails Mistake { .. }
}
