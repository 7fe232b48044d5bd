// A dated tub. Only this module can set or change a tub's dates. Its one part, tub_saved.stet,
// reads the tubs in older files, and freezer_claims.stet follows a tub through the freezer.
part tub_saved

import json { Json }
import ./book { Freezing, Recipe }
import ./mistake { Mistake }
import ./units { Day, Grams }

// The freezer stops a tub's clock. Once it's taken out, it's ready after `wait` nights, and lasts
// for `life` days after that. It ages as it thaws, so `life` is negative if that takes too long.
pub data Paused {
  wait: Int,
  life: Int,
  rest: Int? = none,  // The nights of `wait` that are rest. An older kitchen.json doesn't say.
}

pub type State = fresh | frozen(Paused) | thawed

// A tub that's only planned has this number. It gets a real one on the night that it's entered.
pub const unnumbered = 0

pub type Tub {
  pub readonly number: Int,
  pub readonly name: Text,
  pub grams: Grams,
  pub readonly made: Day,
  pub readonly ready: Day,
  pub readonly use_by: Day,    // The date on its label.
  pub readonly own_date: Day,  // The last day of its own life, or its freezer date while frozen.
  pub readonly inherited: Day?,
  // This is false if the dates of some tubs that went into it weren't noted in `inherited`.
  pub readonly is_traced: Bool,
  pub readonly state: State,
  pub readonly was_on_bench: Bool = false,
}
  // Its label has the earlier of its two dates.
  claim @use_by == if @inherited is some(date) { min(@own_date, date) } else { @own_date }
  // Nothing that's done to a tub makes an inherited date later.
  claim every method {
    if old @inherited is some(date) { @inherited is some(now) and now <= date }
  }
  // Only the freezer can make its own date later.
  claim every method {
    if @state is not :frozen(_) { @own_date <= old @own_date }
  }

// It has inherited this date or an earlier one, and so can never outlast it.
pub spec fn Tub.is_bound_by(self, date: Day) -> Bool {
  @inherited is some(inherited) and inherited <= date
}

pub spec fn Tub.inherits_from(self, other: Tub) -> Bool {
  if other.inherited is some(date) { @is_bound_by(date) }
}

fn earlier(day: Day, other: Day?) -> Day { min(day, other else day) }

// Returns the tub that comes of making a recipe on `day`, with ingredients from the `sources`.
pub fn Tub.new(number: Int, recipe: Recipe, grams: Grams, day: Day, sources: [Tub]) -> Tub {
  claim result.ready == day + recipe.rests and result.own_date == day + recipe.keeps - 1
  claim result.is_traced == recipe.inherits_dates
  claim if recipe.inherits_dates {
    every source in sources { result.is_bound_by(source.use_by) }
  }

  // No tub is dated earlier than it has to be.
  claim if result.inherited is some(date) {
    recipe.inherits_dates and any source in sources { date == source.use_by }
  }

  own_date = day + recipe.keeps - 1
  inherited = if recipe.inherits_dates { sources.min_by(each => each.use_by)?.use_by } else { none }
  Tub {
    number,
    name: recipe.name,
    grams,
    made: day,
    ready: day + recipe.rests,
    use_by: earlier(own_date, inherited),
    own_date,
    inherited,
    is_traced: recipe.inherits_dates,
    state: :fresh,
  }
}

pub spec fn Tub.has_same_label(self, other: Tub) -> Bool {
  @name == other.name
    and @ready == other.ready
    and @use_by == other.use_by
    and @own_date == other.own_date
    and @inherited == other.inherited
    and @is_traced == other.is_traced
    and @state == other.state
}

pub fn Tub.is_usable(self, day: Day) -> Bool {
  @state is not :frozen(_) and @ready <= day <= @use_by
}

// Says whether the tub can't be used on `day` or any day after it.
pub fn Tub.is_lost(self, day: Day) -> Bool {
  if @state is :frozen(paused) { return paused.life < 0 or @use_by < day + paused.wait }
  @use_by < max(day, @ready)
}

// Gives the tub the date of an ingredient that isn't tracked, such as a carton of cream.
pub fn Tub.inherit(edit self, use_by: Day) {
  claim @is_bound_by(use_by) and @use_by == min(old @use_by, use_by)

  @use_by = min(@use_by, use_by)
  @inherited = earlier(use_by, @inherited)
}

// If the recipe has been changed to inherit since the tub was made, what it should have inherited
// isn't known, and the date on its label stands for that.
pub fn Tub.catch_up_with(edit self, recipe: Recipe) {
  claim @use_by == old @use_by and @own_date == old @own_date
  claim if recipe.inherits_dates and not old @is_traced {
    @inherited == @use_by
  } else {
    @inherited == old @inherited
  }

  if recipe.inherits_dates and not @is_traced {
    @inherit(@use_by)
    @is_traced = true
  }
}

// Moves some of the tub into a new one, which has the same dates.
pub fn Tub.split(edit self, number: Int, grams: Grams) -> Tub {
  require grams <= @grams
  claim result.has_same_label(old self) and result.grams + @grams == old @grams

  @grams -= grams
  Tub { ..self, number, grams }
}

pub fn Tub.freeze(edit self, freezing: Freezing, day: Day) {
  // The freezer never brings back a tub that has expired, or renews one for a second time.
  claim succeeds == (old @state is :fresh and max(day, old @ready) <= old @use_by)
  claim if fails { self == old self }

  // It keeps the rest that it still needs and the days that it has left, and gets its freezer date.
  claim if succeeds {
    @state is :frozen(paused)
      and paused.wait == freezing.thaws + max(old @ready - day, 0)
      and paused.rest == max(old @ready - day, 0)
      and paused.wait + paused.life == old @own_date - day
      and @own_date == day + freezing.keeps - 1
  }

  if @state is not :fresh { fail Mistake("this {@name} has been frozen once already") }
  if @is_lost(day) { fail Mistake("this {@name} is too old to freeze") }

  rest = max(@ready - day, 0)
  wait = freezing.thaws + rest
  @state = :frozen(Paused { wait, life: @own_date - day - wait, rest })
  @own_date = day + freezing.keeps - 1
  @use_by = earlier(@own_date, @inherited)
}

// This is what the `frozen` tub becomes if it's taken out on `day`.
pub spec fn Tub.is_thawed_from(self, frozen: Tub, day: Day) -> Bool {
  frozen.state is :frozen(paused)
    and @state is :thawed
    and @ready == day + paused.wait
    and @use_by == min(frozen.use_by, @ready + paused.life)
}

pub fn Tub.thaw(edit self, day: Day) {
  require @state is :frozen(_)
  claim @is_thawed_from(old self, day)

  // A frozen tub is given up for lost just when it would expire before it's ready.
  claim (old self).is_lost(day) == (@use_by < @ready)

  if @state is :frozen(paused) {
    @ready = day + paused.wait
    @own_date = min(@own_date, @ready + paused.life)
    @use_by = earlier(@own_date, @inherited)
    @state = :thawed
  }
}

// The bench saves the nights of thawing, but not any rest that the tub still needs.
pub fn Tub.thaw_on_bench(edit self, recipe: Recipe?, day: Day) {
  require @state is :frozen(_)

  // The whole tub comes out, with the use-by date that the fridge would have given it.
  claim @state is :thawed and @grams == old @grams
  claim @use_by == from_the_fridge(old self, day).use_by

  if @state is :frozen(paused) {
    rest = paused.rest else @unrecorded_rest(paused, recipe)
    @thaw(day)
    @ready = day + rest
    @was_on_bench = true
  }
}

spec fn from_the_fridge(frozen: Tub, day: Day) -> Tub {
  var tub = frozen
  if tub.state is :frozen(_) { tub.thaw(day) }
  tub
}

// Mixes another tub of the same thing into this one, which takes the worse of each of their dates.
pub fn Tub.remix(edit self, other: Tub) {
  claim if succeeds {
    @use_by == min(old @use_by, other.use_by)
      and @own_date == min(old @own_date, other.own_date)
      and @ready == max(old @ready, other.ready)
      and @grams == old @grams + other.grams
      and @inherits_from(other)
      and (@inherited == old @inherited or @inherited == other.inherited)
  }

  // Remixing is no way out of the freezer, or back into it for a second time.
  claim if succeeds {
    old @state is not :frozen(_)
      and other.state is not :frozen(_)
      and (@state is :fresh) == (old @state is :fresh and other.state is :fresh)
  }

  if other.name != @name {
    fail Mistake("{@name} and {other.name} can only be mixed by a recipe")
  }

  if @state is :frozen(_) or other.state is :frozen(_) {
    fail Mistake("a frozen tub can't be remixed")
  }

  @grams = units.to_grams(@grams + other.grams)
  @made = min(@made, other.made)
  @ready = max(@ready, other.ready)
  @use_by = min(@use_by, other.use_by)
  @own_date = min(@own_date, other.own_date)
  if other.inherited is some(date) { @inherited = earlier(date, @inherited) }
  @is_traced = @is_traced and other.is_traced
  if other.state is :thawed { @state = :thawed }
}
