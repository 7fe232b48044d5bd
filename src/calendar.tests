import random
import ./book_file
import ./helpers { example_recipes, january, kitchen_after }
import ./ledger { Entry, books_the_same }
import ./night
import ./random_kitchen
import ./station { typed_line }

const closed_mondays = "usual monday closed\n{example_recipes}"

// Enters the lines on the 8th, with Monday the 18th booked from before Mondays were closed.
fn refusal(lines: Str) -> Text {
  kitchen = kitchen_after(book_file.parse(example_recipes), [(7, "booked 2027-01-18 2 lemon tart")])
  _ = night.enter(
    kitchen,
    book_file.parse(closed_mondays),
    "night 2027-01-08\n{lines}",
  ) catch mistake {
    return mistake.message
  }

  "accepted"
}

test "a closed day can't be booked until it's opened" {
  booking = "booked 2027-01-11 {each("1 cover", "1 lemon tart")}"
  expect refusal(booking)
    == "line 2: 2027-01-11 is closed. To open it, put 'expect 2027-01-11 0 covers' first"
  expect refusal("{booking}\nexpect 2027-01-11 0 covers").contains("line 2: 2027-01-11 is closed")
  expect refusal("expect 2027-01-11 0 covers\n{booking}") == "accepted"
  expect refusal("booked 2027-01-11 0 covers\nbooked 2027-01-11 0 lemon tart") == "accepted"
}

test "a booked day can't be closed until it's canceled" {
  expect refusal("expect 2027-01-18 closed")
    == "line 2: 2027-01-18 can't be closed until its bookings are canceled"
  expect refusal("booked 2027-01-18 0 lemon tart\nexpect 2027-01-18 closed") == "accepted"
  expect refusal("expect 2027-01-12 closed\nbooked 2027-01-12 2 covers").contains("is closed")
}

test "a date stays open for as long as it's booked, after its weekday is closed" {
  expect refusal("booked 2027-01-18 9 covers\nbooked 2027-01-18 0 lemon tart") == "accepted"
  expect refusal("booked 2027-01-18 0 lemon tart\nbooked 2027-01-18 9 covers").contains("is closed")
}

test "an entry has one 'expect' for a date, which is after tonight" {
  expect refusal("expect 2027-01-12 9 covers\nexpect 2027-01-12 {each("9 covers", "closed")}")
    == "line 3: this entry says what to expect for 2027-01-12 twice, so give one total"
  expect refusal("expect 2027-01-12 9 covers\nbooked 2027-01-12 9 covers") == "accepted"
  expect refusal("expect 2027-01-08 closed") == "line 2: 'expect' has to be for a day after tonight"
  expect refusal("expect 2027-01-12 4 lemon tart") == "line 2: expected '40 covers' or 'closed'"
}

test "the open days and their covers agree with the ledger" {
  var rng = random.new(each(0..200))
  station = random_kitchen.new_trading_station(edit rng)
  calendar = station.kitchen.calendar(station.book)
  for day in january(6)..=january(31) {
    expect calendar.is_open(day) == station.ledger.is_open(station.book, day)
    expect calendar.covers(day) == station.ledger.guests(station.book, day)
  }
}

test "an entry's 'booked' and 'expect' lines count in order, and a repeat is refused" {
  var rng = random.new(each(0..100))
  var station = random_kitchen.new_trading_station(edit rng)
  before = copy station.kitchen
  var entry = station.heading(), accepted = List<Entry>()
  for _ in 0..30 {
    drawn = random_kitchen.new_diary_line(january(5), edit rng)
    typed = "{entry}{typed_line(drawn)}\n"
    if accepted.any(earlier => books_the_same(earlier, drawn)) or not station.enter(drawn) {
      expect night.enter(before, station.book, typed, is_more: true) fails _
    } else {
      entry = typed
      accepted.push(drawn)
    }
  }

  expect night.enter(before, station.book, entry, is_more: true) == station.kitchen
}
