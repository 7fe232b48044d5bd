// The coming days' work, with the tubs that each step draws on. The list is printed from a Plan,
// and a Plan can't break the kitchen's rules, whatever schedule it was given.
import ./book { Book, Dessert, Recipe }
import ./shelf { Draw, Use, drawn_from }
import ./tub { Tub }
import ./units { Day, Grams }

// `at` is a position in the plan's tubs.
pub type Task = thaw(at: Size) | make(at: Size, batches: Int) | serve(dessert: Text, portions: Int)

pub data Step { day: Day, task: Task, draws: List<Draw> = [] }

pub type Plan {
  // The kitchen's tubs and then those to be made, with what's left after the last step.
  pub readonly tubs: List<Tub>,
  // What each of them holds before any step draws on it.
  pub readonly filled: List<Grams>,
  pub readonly steps: List<Step> = [],
}
  claim @filled.size == @tubs.size
  // Nothing is used while it's frozen, before it has rested or after it expires.
  claim every step in @steps {
    every draw in step.draws {
      draw.at < @tubs.size
        and @tubs[draw.at].state is not :frozen(_)
        and @tubs[draw.at].ready <= step.day <= @tubs[draw.at].use_by
    }
  }
  // Each gram in a tub is either promised to one step or left over.
  claim every at in 0..@tubs.size {
    @steps.sum(step => drawn_from(step.draws, at)) + @tubs[at].grams.units == @filled[at].units
  }
  // No tub is topped up, given a later date or let off its rest to make the plan work.
  claim every method {
    @tubs.size >= (old @tubs).size and every at, before in old @tubs {
      @filled[at] == (old @filled)[at]
        and @tubs[at].use_by <= before.use_by
        and (@tubs[at].ready == before.ready or before.state is :frozen(_))
    }
  }

pub fn Plan.new(tubs: [Tub]) -> Plan {
  claim result.tubs == tubs and result.steps.is_empty()

  Plan { tubs, filled: tubs.map(tub => tub.grams) }
}

pub fn Plan.thaw(edit self, at: Size, day: Day) {
  require at < @tubs.size and @tubs[at].state is :frozen(_)

  @tubs[at].thaw(day)
  @steps.push(Step { day, task: :thaw(at) })
}

pub fn Plan.make(edit self, book: Book, recipe: Recipe, batches: Int, use: Use) {
  // The new tub has its recipe's dates, and if it inherits, doesn't outlast what goes into it.
  claim if succeeds {
    @tubs.last() is some(made)
      and @steps.last() is some(step)
      and made.ready == step.day + recipe.rests
      and made.use_by < step.day + recipe.keeps
      and every draw in step.draws {
        if recipe.inherits_dates { made.use_by <= @tubs[draw.at].use_by }
      }
  }

  grams = units.scale(recipe.batch, batches)
  draws = shelf.gather(edit @tubs, book, recipe.ingredients_for(grams), use)
  sources = draws.map(draw => @tubs[draw.at])
  @steps.push(Step { day: use.day, task: :make(@tubs.size, batches), draws })
  @tubs.push(Tub(tub.unnumbered, recipe, grams, use.day, sources))
  @filled.push(grams)
}

pub fn Plan.serve(edit self, book: Book, dessert: Dessert, portions: Int, day: Day) {
  use = Use { day, through: day }
  draws = shelf.gather(edit @tubs, book, dessert.ingredients_for(portions), use)
  @steps.push(Step { day, task: :serve(dessert.name, portions), draws })
}

pub fn Plan.steps_on(self, day: Day) -> List<Step> { @steps.filter(step => step.day == day) }
