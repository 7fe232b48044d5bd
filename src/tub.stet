// A dated tub. Only this module can set or change a tub's dates.
import json { Json }
import ./book { Freezing, Recipe }
import ./mistake { Mistake }
import ./units { Day, Grams }

// The freezer stops a tub's clock. Once it's taken out, it's ready after `wait` nights, and lasts
// for `life` days after that. It ages as it thaws, so `life` is negative if that takes too long.
pub data Paused { wait: Int, life: Int }
pub type State = fresh | frozen(Paused) | thawed

// A tub that's only planned has this number. It gets a real one on the night that it's entered.
pub const unnumbered = 0

pub type Tub {
  pub readonly number: Int,
  pub readonly name: Text,
  pub grams: Grams,
  pub readonly made: Day,
  pub readonly ready: Day,
  pub readonly use_by: Day,
  pub readonly is_date_inherited: Bool,
  pub readonly state: State,
}
  // Nothing that's done to a tub makes an inherited date later.
  claim every method {
    if old @is_date_inherited { @is_date_inherited and @use_by <= old @use_by }
  }

pub Tub is Json

// Returns the tub that comes of making a recipe on `day`, with ingredients from the `sources`.
pub fn Tub.new(number: Int, recipe: Recipe, grams: Grams, day: Day, sources: [Tub]) -> Tub {
  claim result.ready == day + recipe.rests and result.use_by < day + recipe.keeps
  claim if recipe.inherits_dates {
    result.is_date_inherited and every source in sources { result.use_by <= source.use_by }
  }

  // No tub is dated earlier than it has to be.
  claim result.use_by == day + recipe.keeps - 1
    or (recipe.inherits_dates and any source in sources { result.use_by == source.use_by })

  var use_by = day + recipe.keeps - 1
  if recipe.inherits_dates and sources.min_by(source => source.use_by) is some(oldest) {
    use_by = min(use_by, oldest.use_by)
  }

  Tub {
    number,
    name: recipe.name,
    grams,
    made: day,
    ready: day + recipe.rests,
    use_by,
    is_date_inherited: recipe.inherits_dates,
    state: :fresh,
  }
}

pub spec fn Tub.has_same_label(self, other: Tub) -> Bool {
  @name == other.name
    and @ready == other.ready
    and @use_by == other.use_by
    and @is_date_inherited == other.is_date_inherited
    and @state == other.state
}

pub fn Tub.is_usable(self, day: Day) -> Bool {
  @state is not :frozen(_) and @ready <= day <= @use_by
}

// Says whether the tub can't be used on `day` or any day after it.
pub fn Tub.is_lost(self, day: Day) -> Bool {
  if @state is :frozen(paused) { return paused.life < 0 or @use_by < day + paused.wait }
  @use_by < max(day, @ready)
}

// Gives the tub the date of an ingredient that isn't tracked, such as a carton of cream.
pub fn Tub.inherit(edit self, use_by: Day) {
  claim @is_date_inherited and @use_by == min(old @use_by, use_by)

  @use_by = min(@use_by, use_by)
  @is_date_inherited = true
}

// Moves some of the tub into a new one, which has the same dates.
pub fn Tub.split(edit self, number: Int, grams: Grams) -> Tub {
  require grams <= @grams
  claim result.has_same_label(old self) and result.grams + @grams == old @grams

  @grams -= grams
  Tub { ..self, number, grams }
}

pub fn Tub.freeze(edit self, freezing: Freezing, day: Day) {
  // The freezer never brings back a tub that has expired, or renews one for a second time.
  claim succeeds == (old @state is :fresh and max(day, old @ready) <= old @use_by)
  claim if fails { self == old self }

  // It keeps the rest that it still needs and the days that it has left.
  claim if succeeds {
    @state is :frozen(paused)
      and paused.wait == freezing.thaws + max(old @ready - day, 0)
      and paused.wait + paused.life == old @use_by - day
      and @use_by < day + freezing.keeps
  }

  if @state is not :fresh { fail Mistake("this {@name} has been frozen once already") }
  if @is_lost(day) { fail Mistake("this {@name} is too old to freeze") }

  wait = freezing.thaws + max(@ready - day, 0)
  @state = :frozen(Paused { wait, life: @use_by - day - wait })
  freezer_date = day + freezing.keeps - 1
  @use_by = if @is_date_inherited { min(@use_by, freezer_date) } else { freezer_date }
}

// This is what the `frozen` tub becomes if it's taken out on `day`.
pub spec fn Tub.is_thawed_from(self, frozen: Tub, day: Day) -> Bool {
  frozen.state is :frozen(paused)
    and @state is :thawed
    and @ready == day + paused.wait
    and @use_by == min(frozen.use_by, @ready + paused.life)
}

pub fn Tub.thaw(edit self, day: Day) {
  require @state is :frozen(_)
  claim @is_thawed_from(old self, day)

  // A frozen tub is given up for lost just when it would expire before it's ready.
  claim (old self).is_lost(day) == (@use_by < @ready)

  if @state is :frozen(paused) {
    @ready = day + paused.wait
    @use_by = min(@use_by, @ready + paused.life)
    @state = :thawed
  }
}

// Only the prover uses this. It follows a tub through the freezer, to claim what the chef relies on
// without a word about how the clock is paused.
pub fn through_the_freezer(
  take tub: Tub,
  freezing: Freezing,
  frozen_on: Day,
  thawed_on: Day,
) -> Tub {
  spec nights_frozen = thawed_on - frozen_on

  // It isn't ready until it has thawed, and time in the freezer or thawing doesn't count as rest.
  claim if succeeds {
    result.ready == max(old tub.ready, frozen_on) + nights_frozen + freezing.thaws
  }

  // It gains just its nights in the freezer, and never outlasts its freezer date or an inherited
  // date.
  claim if succeeds {
    latest = min(old tub.use_by + nights_frozen, frozen_on + freezing.keeps - 1)
    result.use_by == if old tub.is_date_inherited { min(latest, old tub.use_by) } else { latest }
  }

  tub.freeze(freezing, frozen_on)
  tub.thaw(thawed_on)
  tub
}

// Only the prover uses this too. It follows a batch from the bowl to the plate, by way of the
// freezer, and says whether it may be served.
pub fn is_served_after_freezing(
  recipe: Recipe,
  freezing: Freezing,
  made_on: Day,
  frozen_on: Day,
  thawed_on: Day,
  served_on: Day,
) -> Bool {
  // Apart from its nights in the freezer, it's no older than its recipe keeps.
  claim if succeeds and result {
    (frozen_on - made_on) + (served_on - thawed_on) < recipe.keeps
  }

  made = Tub(unnumbered, recipe, recipe.batch, made_on, [])
  through_the_freezer(made, freezing, frozen_on, thawed_on).is_usable(served_on)
}

// Mixes another tub of the same thing into this one, which takes the worse of each of their dates.
pub fn Tub.remix(edit self, other: Tub) {
  claim if succeeds {
    @use_by == min(old @use_by, other.use_by)
      and @ready == max(old @ready, other.ready)
      and @grams == old @grams + other.grams
      and (if other.is_date_inherited { @is_date_inherited })
  }

  // Remixing is no way out of the freezer, or back into it for a second time.
  claim if succeeds {
    old @state is not :frozen(_)
      and other.state is not :frozen(_)
      and (@state is :fresh) == (old @state is :fresh and other.state is :fresh)
  }

  if other.name != @name {
    fail Mistake("{@name} and {other.name} can only be mixed by a recipe")
  }

  if @state is :frozen(_) or other.state is :frozen(_) {
    fail Mistake("a frozen tub can't be remixed")
  }

  @grams = units.to_grams(@grams + other.grams)
  @made = min(@made, other.made)
  @ready = max(@ready, other.ready)
  @use_by = min(@use_by, other.use_by)
  @is_date_inherited = @is_date_inherited or other.is_date_inherited
  if other.state is :thawed { @state = :thawed }
}
