// The coming days' work, with the tubs that each step draws on. The list is printed from a Plan,
// and a Plan can't break the kitchen's rules, whatever schedule it was given.
import ./book { Book, Dessert, Ingredient, Recipe, share_of, weight_of, whole_share }
import ./shelf { Draw, drawn_from, drawn_of }
import ./span { Span }
import ./tub { Tub }
import ./units { Day, Grams }

// `at` is a position in the plan's tubs.
pub type Task = thaw(at: Size) | make(at: Size, batches: Int) | serve(dessert: Text, portions: Int)

pub data Step { day: Day, task: Task, draws: List<Draw> = [] }

pub type Plan {
  // The kitchen's tubs and then those to be made, with what's left after the last step.
  pub readonly tubs: List<Tub>,
  // What each of them holds before any step draws on it.
  pub readonly filled: List<Grams>,
  pub readonly steps: List<Step> = [],
  // What it was planned from. Only the claims read these.
  pub readonly book: ProofOnly<Book>,
  pub readonly opening: ProofOnly<List<Tub>>,
}
  claim @opening.size <= @filled.size == @tubs.size
  // Nothing is used while it's frozen, before it has rested or after it expires.
  claim every step in @steps {
    every draw in step.draws {
      draw.at < @tubs.size
        and @tubs[draw.at].state is not :frozen(_)
        and @tubs[draw.at].ready <= step.day <= @tubs[draw.at].use_by
    }
  }
  // Each gram in a tub is either promised to one step or left over.
  claim every at in 0..@tubs.size {
    @steps.sum(step => drawn_from(step.draws, at)) + @tubs[at].grams.units == @filled[at].units
  }
  // A tub of the kitchen's keeps its label, unless a step thaws it.
  claim every at, first in @opening {
    @filled[at] == first.grams
      and @tubs[at].number == first.number
      and @tubs[at].name == first.name
      and (@tubs[at].has_same_label(first) or any step in @steps {
        step.task is :thaw(thawed) and thawed == at and @tubs[at].is_thawed_from(first, step.day)
      })
  }
  // Any other tub is made by a step.
  claim every at in @opening.size..@tubs.size {
    any step in @steps { step.task is :make(made, _) and made == at }
  }
  // A new tub holds whole batches, and has its recipe's dates.
  claim every step in @steps {
    if step.task is :make(at, batches) {
      @opening.size <= at < @tubs.size
        and @book.recipes.get(@tubs[at].name) is some(recipe)
        and @filled[at].units == batches * recipe.batch.units
        and has_dates_of(@tubs[at], recipe, step, @tubs)
    }
  }
  // Each step draws just what its recipe or its plates call for.
  claim every step in @steps { is_supplied(step, @book, @tubs) }
  claim every method { identical(@book, old @book) and @opening == old @opening }
  // No tub is topped up, given a later date or let off its rest to make the plan work.
  claim every method {
    @tubs.size >= (old @tubs).size and every at, before in old @tubs {
      @filled[at] == (old @filled)[at]
        and @tubs[at].use_by <= before.use_by
        and (@tubs[at].ready == before.ready or before.state is :frozen(_))
    }
  }

spec fn has_dates_of(made: Tub, recipe: Recipe, step: Step, tubs: [Tub]) -> Bool {
  made.state is :fresh
    and made.ready == step.day + recipe.rests
    and made.use_by < step.day + recipe.keeps
    and every draw in step.draws {
      draw.at < tubs.size and (if recipe.inherits_dates { made.use_by <= tubs[draw.at].use_by })
    }
}

spec fn is_supplied(step: Step, book: Book, tubs: [Tub]) -> Bool {
  match step.task {
    :thaw(_) => step.draws.is_empty()
    :make(at, batches) => at < tubs.size
      and book.recipes.get(tubs[at].name) is some(recipe)
      and draws_exactly(step.draws, tubs, book, recipe.ingredients, batches)
    :serve(name, portions) => book.desserts.get(name) is some(dessert)
      and draws_exactly(step.draws, tubs, book, dessert.ingredients, portions)
  }
}

spec fn draws_exactly(
  draws: [Draw],
  tubs: [Tub],
  book: Book,
  ingredients: [Ingredient],
  times: Int,
) -> Bool {
  every name: Text {
    drawn_of(draws, tubs, name) == book.from_tubs(name, times * weight_of(ingredients, name))
  }
}

// What was drawn doesn't change when the tubs get lighter, or when there are more of them.
proof fn stays_drawn(draws: [Draw], before: [Tub], after: [Tub]) {
  require after.size >= before.size and every at, tub in before { after[at].name == tub.name }
  require every draw in draws { draw.at < before.size }
  claim every name: Text {
    drawn_of(draws, after, name) == drawn_of(draws, before, name)
  }
}

proof fn stays_supplied(step: Step, book: Book, before: [Tub], after: [Tub]) {
  require after.size >= before.size and every at, tub in before { after[at].name == tub.name }
  require is_supplied(step, book, before) and every draw in step.draws { draw.at < before.size }
  claim is_supplied(step, book, after)
}

pub spec fn Plan.is_for(self, book: Book, tubs: [Tub]) -> Bool {
  identical(@book, book) and @opening == tubs
}

pub spec fn Plan.served(self, day: Day, dessert: Text) -> Int {
  @steps.sum(
    step => if step.task is :serve(name, portions) and step.day == day and name == dessert {
      portions
    } else {
      0
    }
  )
}

pub fn Plan.new(book: Book, tubs: [Tub]) -> Plan {
  claim result.is_for(book, tubs) and result.tubs == tubs and result.steps.is_empty()

  Plan {
    tubs,
    filled: tubs.map(tub => tub.grams),
    book: proof_only(book),
    opening: proof_only(tubs),
  }
}

pub fn Plan.thaw(edit self, at: Size, day: Day) {
  require at < @tubs.size and @tubs[at].state is :frozen(_)

  @tubs[at].thaw(day)
  @steps.push(Step { day, task: :thaw(at) })
}

pub fn Plan.make(edit self, book: Book, recipe: Recipe, batches: Int, span: Span) {
  proved require identical(book, @book) and book.recipes.get(recipe.name) == recipe

  // The new tub has its recipe's dates, and if it inherits, doesn't outlast what goes into it.
  claim if succeeds {
    @tubs.last() is some(made)
      and @steps.last() is some(step)
      and made.ready == step.day + recipe.rests
      and made.use_by < step.day + recipe.keeps
      and every draw in step.draws {
        if recipe.inherits_dates { made.use_by <= @tubs[draw.at].use_by }
      }
  }

  grams = units.scale(recipe.batch, batches)
  draws = shelf.gather(edit @tubs, book, recipe.ingredients_for(grams), span)
  sources = draws.map(draw => @tubs[draw.at])
  @steps.push(Step { day: span.day, task: :make(@tubs.size, batches), draws })
  @tubs.push(Tub(tub.unnumbered, recipe, grams, span.day, sources))
  @filled.push(grams)

  // Nothing has been promised from the new tub yet.
  prove every step in @steps { drawn_from(step.draws, @tubs.size - 1) == 0 }
  prove @steps.sum(step => drawn_from(step.draws, @tubs.size - 1)) == 0

  spec added = @steps[@steps.size - 1]
  proof stays_drawn(added.draws, old @tubs, @tubs)
  prove draws_exactly(added.draws, @tubs, book, recipe.ingredients, batches) by {
    prove every name: Text {
      share_of(recipe.ingredients, name, grams.units, recipe.batch.units)
        == batches * weight_of(recipe.ingredients, name)
    } by {
      whole_share(recipe.ingredients, name, batches, recipe.batch.units)
    }
  }

  prove is_supplied(added, @book, @tubs)
  prove every step in old @steps { is_supplied(step, @book, @tubs) } by {
    stays_supplied(step, @book, old @tubs, @tubs)
  }
}

pub fn Plan.serve(edit self, book: Book, dessert: Dessert, portions: Int, day: Day) {
  proved require identical(book, @book) and book.desserts.get(dessert.name) == dessert

  draws = shelf.gather(edit @tubs, book, dessert.ingredients_for(portions), Span.on(day))
  @steps.push(Step { day, task: :serve(dessert.name, portions), draws })

  spec added = @steps[@steps.size - 1]
  proof stays_drawn(added.draws, old @tubs, @tubs)
  prove is_supplied(added, @book, @tubs)
  prove every step in old @steps { is_supplied(step, @book, @tubs) } by {
    stays_supplied(step, @book, old @tubs, @tubs)
  }
}

pub fn Plan.steps_on(self, day: Day) -> List<Step> { @steps.filter(step => step.day == day) }
