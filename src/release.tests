import ./books { Tarts }
import ./fixed_work { FixedMix }
import ./helpers { january, kitchen_after }
import ./schedule
import ./situation { Situation }

test "the other orders keep just the batches and thaws that they can't do without" {
  book = Tarts { dough_rests: 4, dough_keeps: 7, shells_keep: 2 }.book()
  kitchen = kitchen_after(book, [(8, "found 900 g dough, made 2027-01-01, frozen 2027-01-05")])
  situation = Situation(book, kitchen, january(9))
  soon = Order { day: january(11), dessert: "tart", portions: 25 }
  later = Order { day: january(13), dessert: "tart", portions: 5 }
  plan = schedule.plan_all(situation, [soon, later])
  var reach = Reach(situation)

  // The later order can be made from scratch, so nothing is kept for it.
  expect release(edit reach, kitchen.tubs, plan, [soon])
    == Released { work: FixedWork {}, spare: kitchen.tubs }

  Released { work, spare } =
    release(edit reach, kitchen.tubs, plan, [Order { ..soon, portions: 10 }])
  expect work.thaws == Map.of_pairs([(1, january(10))])
  expect work.mixes.keys() == ["shells"]
  expect work.mixes["shells"]
    == Map.of_pairs([(january(11), FixedMix { batches: 2, span: Span.on(january(11)) })])
  expect spare.map(tub => (tub.name, tub.grams.units, tub.ready))
    == [("dough", 5000, january(11)), ("shells", 1000, january(11))]
}
