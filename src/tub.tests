const dough = Recipe { name: "dough", batch: 100, keeps: 4, rests: 1 }
const mousse = Recipe { name: "mousse", batch: 100, keeps: 9, inherits_dates: true }
const month = Freezing { keeps: 30, thaws: 1 }

fn made(recipe: Recipe, day: Day, sources: [Tub] = []) -> Tub { Tub(1, recipe, 100, day, sources) }

fn Tub.usable_days(self) -> List<Day> {
  var days = List<Day>()
  for day in 0..100 {
    if @is_usable(day) { days.push(day) }
  }

  days
}

test "a tub is usable from the end of its rest to its last day" {
  tub = made(dough, 10)
  expect tub.usable_days() == [11, 12, 13]
  expect not tub.is_lost(10) and not tub.is_lost(13) and tub.is_lost(14)
}

test "only a recipe that inherits takes its ingredients' earliest date" {
  sources = [made(dough, 9), made(dough, 8)]
  expect made(mousse, 10, sources).use_by == 11
  expect made(dough, 10, sources).use_by == 13
}

test "the freezer stops the clock until the tub is taken out" {
  var tub = made(dough, 10)
  tub.freeze(month, 12)
  expect tub.usable_days() == [] and tub.use_by == 41
  expect not tub.is_lost(40) and tub.is_lost(41)
  tub.thaw(20)
  expect tub.usable_days() == [21]
  expect tub.freeze(month, 21) fails Mistake { .. }
}

test "time in the freezer isn't rest, and a thawed tub doesn't outlast its freezer date" {
  var tub = made(dough, 10)
  tub.freeze(month, 10)
  tub.thaw(36)
  expect tub.usable_days() == [38, 39]
}

test "an expired tub can't be frozen" {
  var tub = made(dough, 10)
  expect tub.freeze(month, 14) fails Mistake { .. }
}

test "remixing with a fresh tub and then freezing doesn't wash out an inherited date" {
  var tub = made(dough, 10), older = made(dough, 9)
  older.inherit(11)
  tub.remix(older)
  expect tub.grams == 200 and tub.usable_days() == [11]
  tub.freeze(month, 10)
  expect tub.use_by == 11
}

test "remixing can't get thawed dough back into the freezer" {
  var tub = made(dough, 20), older = made(dough, 10)
  older.freeze(month, 11)
  expect tub.remix(older) fails Mistake { .. }
  expect tub.remix(made(mousse, 20)) fails Mistake { .. }
  older.thaw(20)
  tub.remix(older)
  expect tub.freeze(month, 21) fails Mistake { .. }
}

// Returns dough that was made on day 10 and frozen, as an older kitchen.json may have it.
fn frozen_dough(day: Day, is_rest_recorded: Bool) -> Tub {
  var tub = made(dough, 10)
  tub.freeze(month, day)
  :frozen(paused) = tub.state else panic("it was just frozen")
  if is_rest_recorded {
    tub
  } else {
    Tub { ..tub, state: :frozen(Paused { ..paused, rest: none }) }
  }
}

test "the bench knows a tub's rest after any one of its recipe's times has changed" {
  recipe = match each(0..3) {
    0 => Recipe { ..dough, keeps: each(2..8), freezing: month }
    1 => Recipe { ..dough, freezing: Freezing { ..month, keeps: each(26..35) } }
    else => Recipe { ..dough, freezing: Freezing { ..month, thaws: each(0..4) } }
  }

  (frozen_on, ready, use_by) = each((10, 21, 23), (11, 20, 22), (13, 20, 20))
  var tub = frozen_dough(frozen_on, is_rest_recorded: each(true, false))
  tub.thaw_on_bench(recipe, 20)
  expect tub.ready == ready and tub.use_by == use_by
}

test "if the recipe can't tell, only a tub whose rest wasn't recorded has to rest again" {
  rewritten = Recipe { ..dough, freezing: Freezing { keeps: 60, thaws: 2 } }
  recipes: List<Recipe?> = [none, dough, rewritten]
  (is_rest_recorded, ready) = each((true, 20), (false, 21))
  var tub = frozen_dough(11, is_rest_recorded)
  tub.thaw_on_bench(each(recipes), 20)
  expect tub.ready == ready and tub.use_by == 22
}
