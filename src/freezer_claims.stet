// Only the prover uses this module. It claims what the chef relies on from the freezer, without a
// word about how a tub's clock is paused.
import ./book { Freezing, Recipe }
import ./tub { Tub, unnumbered }
import ./units { Day }

// The bench is told the tub's recipe as it is by then, which may be anything.
pub type ThawingPlace = fridge | bench(recipe: Recipe?)

// Follows a tub into the freezer and out again.
pub fn through_the_freezer(
  take tub: Tub,
  freezing: Freezing,
  frozen_on: Day,
  thawed_on: Day,
  place: ThawingPlace,
) -> Tub {
  spec nights_frozen = thawed_on - frozen_on
  spec nights_thawing = if place is :fridge { freezing.thaws } else { 0 }

  // It isn't ready until it has thawed, and time in the freezer or thawing doesn't count as rest.
  claim if succeeds {
    result.ready == max(old tub.ready, frozen_on) + nights_frozen + nights_thawing
  }

  // It gains just its nights in the freezer, and never outlasts its freezer date or an inherited
  // date.
  claim if succeeds {
    latest = min(old tub.own_date + nights_frozen, frozen_on + freezing.keeps - 1)
    result.use_by == if old tub.inherited is some(date) { min(latest, date) } else { latest }
  }

  tub.freeze(freezing, frozen_on)
  match place {
    :fridge => tub.thaw(thawed_on)
    :bench(recipe) => tub.thaw_on_bench(recipe, thawed_on)
  }

  tub
}

// Follows a batch from the bowl to the plate, by way of the freezer, and says whether it may be
// served.
pub fn is_served_after_freezing(
  recipe: Recipe,
  freezing: Freezing,
  made_on: Day,
  frozen_on: Day,
  thawed_on: Day,
  place: ThawingPlace,
  served_on: Day,
) -> Bool {
  // Apart from its nights in the freezer, it's old enough to have rested, and no older than its
  // recipe keeps.
  claim if succeeds and result {
    recipe.rests <= (frozen_on - made_on) + (served_on - thawed_on) < recipe.keeps
  }

  made = Tub(unnumbered, recipe, recipe.batch, made_on, [])
  through_the_freezer(made, freezing, frozen_on, thawed_on, place).is_usable(served_on)
}
