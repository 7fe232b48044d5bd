import ./book_file
import ./draft { Approach }
import ./helpers { closed, january, kitchen_after }

test "only a trial of over 300 orders keeps lessons, and none from the last two weeks" {
  var last = Lessons {}
  for day in [5, 6] {
    last.limit(Slot { name: "cream", span: Span.on(day) }, 1, "vanilla")
  }

  expect lessons_to_start_from(last, 300, 20) == Lessons {}
  expect lessons_to_start_from(last, 301, 20).limits.keys().map(slot => slot.span.day) == [5]
}

test "a long shot is a far-off mix that lacks something with a long rest and a good tub" {
  (rests, approach, day, expected): (Int, Approach, Int, Bool) = each(
    (15, :cautious, 24, true),
    (14, :cautious, 24, false),
    (15, :hopeful, 24, false),
    (15, :cautious, 23, false),
    (15, :cautious, 31, false),
  )
  book = book_file.parse("recipe vanilla\nbatch 100 g\nrests {rests} nights\nkeeps 30 days")
  kitchen = kitchen_after(book, [(1, "made 1 batch vanilla")])
  draft = Draft(Situation(book, kitchen, january(10)), approach, Lessons {})
  slot = Slot { name: "cream", span: Span.on(january(day)) }
  expect is_long_shot(draft, "vanilla", slot) == expected
}

expect gives_up(17, 301) and not gives_up(16, 301) and not gives_up(17, 300)

// The frozen dough goes to the 13th to save a batch, so it isn't among the leftovers.
test "a later booking isn't cut by the leftovers if a trial would find it a tub" {
  book = book_file.parse(
    "recipe dough\nbatch 100 g\nrests 2 nights\nkeeps 4 days\nfreezes 60 days\nthaws overnight\n"
      + "recipe jam\nbatch 100 g\nrests 18 nights\nkeeps 90 days\n"
      + "dessert pie\n100 g dough\n10 g jam"
  )
  lines =
    "found 100 g dough, made 2027-01-01, frozen 2027-01-03\nfound 100 g jam, made 2026-12-01\n"
  kitchen = kitchen_after(book, [(9, lines + closed(15, 19) + closed(30, 34))])
  (later, portions) = each((21, 1), (35, 0), (36, 1))
  var shares = [13, 20, later].map(day => {
    Share(Order { day: january(day), dessert: "pie", portions: 1 }, 1, none)
  })

  shares[1].set_planned(0)
  var trials = Trials(Situation(book, kitchen, january(10)))
  expect trials.bottleneck(to_plan(shares, 2), january(10)) is none
  cut_repeats(trials, edit shares, 1, "dough")
  expect shares[2].planned == portions
}
