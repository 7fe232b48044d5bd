// What's carried from day to day. A change that fails may be partly done, so it mustn't be saved.
import json { Json }
import ./book { Book, Dessert, Ingredient, Recipe, share_of, weight_of }
import ./bookings { Booking }
import ./calendar { Calendar }
import ./mistake { Mistake }
import ./shelf { Lack, stock_of }
import ./span { Span }
import ./tub { Tub }
import ./units { Day, Grams, date_text, weight_text }
import ./usual { Usual }

pub data Kitchen {
  night: Day,  // The last day that was entered.
  tubs: List<Tub> = [],
  last_number: Int = 0,
  bookings: Map<Day, Booking> = Map(),
  // The numbers of the tubs that were made on `night`. A label can't say, as a remix backdates it.
  new_numbers: List<Int> = [],
}

pub Kitchen is Json

pub fn Kitchen.next_number(edit self) -> Int {
  @last_number += 1
  @last_number
}

pub fn Kitchen.add(edit self, take tub: Tub) {
  if tub.made == @night { @new_numbers.push(tub.number) }
  @tubs.push(tub)
}

pub fn Kitchen.calendar(self, book: Book) -> Calendar {
  Calendar { usual: book.usual, bookings: @bookings }
}

pub fn Kitchen.tomorrow(self, usual: Usual) -> Day {
  Calendar { usual, bookings: @bookings }.next_open(@night)
}

// Refuses a day that's over, or one that skips a service, whose tubs would be promised again.
pub fn Kitchen.check_next_day(self, book: Book, day: Day) {
  if day <= @night {
    fail Mistake("the nights up to {date_text(@night)} have been entered already")
  }

  calendar = @calendar(book)
  sells_any = book.desserts.any((_, dessert) => dessert.sells > 0)
  for skipped in @night + 1..day {
    if @bookings.get(skipped) is some(booking) and not booking.orders(book, skipped).is_empty() {
      fail Mistake("{date_text(skipped)} has bookings, so enter that night first, or cancel them")
    }

    if sells_any and calendar.covers(skipped) > 0 {
      fail Mistake("{date_text(skipped)} has guests expected, so enter that night first")
    }
  }
}

// Nothing was taken from a tub that's frozen, resting or expired.
spec fn uses_good_tubs(before: [Tub], after: [Tub], day: Day) -> Bool {
  after.size >= before.size and every at, tub in before {
    after[at].grams == tub.grams or (tub.state is not :frozen(_) and tub.ready <= day <= tub.use_by)
  }
}

// Records something that was made today. `named` has any tubs that the chef says went into it.
pub fn Kitchen.make(edit self, book: Book, recipe: Recipe, grams: Grams, named: [Tub]) {
  claim if succeeds {
    @tubs.last() is some(made)
      and made.ready == @night + recipe.rests
      and made.use_by <= made.own_date < @night + recipe.keeps
  }

  // An inheriting recipe's tub doesn't outlast any tub that got lighter to make it.
  claim if succeeds and recipe.inherits_dates {
    @tubs.size == (old @tubs).size + 1 and every at, before in old @tubs {
      if @tubs[at].grams != before.grams { @tubs[@tubs.size - 1].is_bound_by(before.use_by) }
    }
  }

  // Nor does it outlast any tub that the chef says went in.
  claim if succeeds and recipe.inherits_dates {
    @tubs.last() is some(made) and every source in named { made.is_bound_by(source.use_by) }
  }

  // It never assumes that the chef used a tub that would spoil the mix before it had rested.
  claim if succeeds and recipe.inherits_dates {
    every at, before in old @tubs {
      if @tubs[at].grams != before.grams and before.use_by < @night + recipe.rests {
        any source in named { source.name == before.name }
      }
    }
  }

  // The tubs gain what was made, and lose just what its recipe calls for.
  claim if succeeds {
    every name: Text {
      used =
        book.from_tubs(name, share_of(recipe.ingredients, name, grams.units, recipe.batch.units))
      gained = if name == recipe.name { grams.units } else { 0 }
      stock_of(@tubs, name) == stock_of(old @tubs, name) - used + gained
    }
  }

  claim if succeeds { uses_good_tubs(old @tubs, @tubs, @night) }

  // A named tub isn't drawn on if what it holds has since been moved to the pantry.
  drawn = @use_up(book, recipe.ingredients_for(grams), named).map(draw => @tubs[draw.at])
  tub = Tub(@next_number(), recipe, grams, @night, drawn + named)

  // Guessing that a fresher tub went in could put too late a date on the label.
  guessed = drawn.filter(source => named.all(each => each.name != source.name))
  if recipe.inherits_dates
      and guessed.first_where(each => each.use_by < tub.ready) is some(oldest) {
    fail Mistake(
      "made from the oldest {oldest.name}, this {recipe.name} would expire before it has rested. Say which went in, as in ', from #3'"
    )
  }

  @add(tub)
}

pub fn Kitchen.serve(edit self, book: Book, dessert: Dessert, portions: Int, named: [Tub]) {
  // The tubs lose just what's on the plates.
  claim if succeeds {
    every name: Text {
      used = book.from_tubs(name, portions * weight_of(dessert.ingredients, name))
      stock_of(@tubs, name) == stock_of(old @tubs, name) - used
    }
  }

  claim if succeeds { uses_good_tubs(old @tubs, @tubs, @night) }

  _ = @use_up(book, dessert.ingredients_for(portions), named)
}

fn Kitchen.use_up(
  edit self,
  book: Book,
  ingredients: [Ingredient],
  named: [Tub],
) -> List<shelf.Draw> {
  for tub in named {
    if not ingredients.any(ingredient => ingredient.name == tub.name) {
      fail Mistake("#{tub.number} is {tub.name}, which isn't an ingredient")
    }

    if not tub.is_usable(@night) { fail Mistake("#{tub.number} is frozen, resting or expired") }
  }

  shelf.gather(edit @tubs, book, ingredients, Span.on(@night), named) catch Lack(lack) {
    fail Mistake(
      "that takes {weight_text(lack.needed)} of {lack.name}, but the usable tubs hold {weight_text(lack.found)}. Put a 'made', 'found' or 'weighed' line before it"
    )
  }
}
