// How a tub is saved, and what stands in for the things that an older kitchen.json doesn't say.
part of tub

pub Tub is Json {
  version = 2

  // A tub used to have one date, which stands for both.
  fn upgrade(take old: TubV1) -> Tub {
    Tub {
      number: old.number,
      name: old.name,
      grams: old.grams,
      made: old.made,
      ready: old.ready,
      use_by: old.use_by,
      own_date: old.use_by,
      inherited: if old.is_date_inherited { old.use_by } else { none },
      is_traced: old.is_date_inherited,
      state: old.state,
    }
  }
}

data TubV1 {
  number: Int,
  name: Text,
  grams: Grams,
  made: Day,
  ready: Day,
  use_by: Day,
  is_date_inherited: Bool,
  state: State,
}

pub TubV1 is Json

// Works out the rest that a tub from an older kitchen.json still needs. Any of its recipe's
// `freezes`, `keeps` and `thaws` would tell, but they may have changed since, so two have to agree.
// Otherwise it gets the most that it could need.
fn Tub.unrecorded_rest(self, paused: Paused, current: Recipe?) -> Int {
  most = min(paused.wait, @ready - @made)
  recipe = current else return most
  freezing = recipe.freezing else return most

  by_freezes = @own_date - freezing.keeps + 1
  by_keeps = @made + recipe.keeps - 1 - (paused.wait + paused.life)
  for frozen_on in [by_freezes, by_keeps] {
    rest = max(@ready - frozen_on, 0)
    is_confirmed = by_freezes == by_keeps or freezing.thaws + rest == paused.wait
    if is_confirmed and rest <= most { return rest }
  }

  most
}
