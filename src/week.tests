import ./book_file
import ./helpers { example_book, example_recipes, kitchen_after }

test "the week has seven days, and then the later dates that are expected or booked" {
  book = book_file.parse("usual monday closed\nusual tuesday 20 covers\n{example_recipes}")
  kitchen = kitchen_after(example_book(), [
    (7, "expect 2027-01-10 closed\nexpect 2027-03-01 0 covers\nbooked 2027-01-20 3 lemon tart"),
    (
      8,
      """
        booked 2027-01-16 1 lemon tart
        booked 2027-01-09 2 lemon tart
        booked 2027-01-09 6 millefeuille
        booked 2027-01-09 48 covers
        expect 2027-01-10 1 cover
        booked 2027-01-12 8 covers
        booked 2027-01-13 0 lemon tart
        booked 2027-01-19 0 covers
        booked 2027-01-20 0 lemon tart
        """,
    ),
  ])
  expect list(book, kitchen) == """
    WEEK from Sat 9 Jan 2027
      Sat 9 Jan   48 covers (48 booked), plus 6 millefeuille, 2 lemon tart
      Sun 10 Jan  1 cover (0 booked)
      Mon 11 Jan  closed
      Tue 12 Jan  20 covers (8 booked)
      Wed 13 Jan  0 covers (0 booked)
      Thu 14 Jan  0 covers (0 booked)
      Fri 15 Jan  0 covers (0 booked)
      Sat 16 Jan  0 covers (0 booked), plus 1 lemon tart
      Mon 1 Mar   0 covers (0 booked)

    """
}

test "a preorder whose dessert has left the menu comes last, and keeps its day open" {
  kitchen = kitchen_after(example_book(), [
    (3, "booked 2027-01-04 5 millefeuille\nbooked 2027-01-04 2 lemon tart"),
  ])
  book = book_file.parse("usual monday closed\npantry lemon\ndessert lemon tart\n1 g lemon")
  expect list(book, kitchen).lines()[1]
    == "  Mon 4 Jan   0 covers (0 booked), plus 2 lemon tart, 5 millefeuille"
}
