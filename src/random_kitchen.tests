// Builds small, tangled kitchens from a seed, through the same text that a chef would type.
import random { Rng }
import ./book { Book }
import ./book_file
import ./helpers { january }
import ./kitchen { Kitchen }
import ./night
import ./units { date_text }

const recipe_count = 5
const dessert_count = 3

pub fn new_book(edit rng: Rng) -> Book {
  var text = "pantry sugar\n"
  for number in 0..recipe_count { text = with_recipe(text, number, edit rng) }
  for number in 0..dessert_count {
    text += "dessert d{number}\nsells {rng.below(50)}%\n{ingredients(recipe_count, edit rng)}"
  }

  book_file.parse(text)
}

// Draws again if the recipe could never be used, since the book refuses those.
fn with_recipe(before: Str, number: Int, edit rng: Rng) -> Text {
  loop {
    var text = "{before}recipe r{number}\nbatch {100 + 100 * rng.below(4)} g\n"
    text += "keeps {1 + rng.below(6)} days\nrests {rng.below(5) / 2} nights\n"
    if rng.below(2) == 0 { text += "inherits dates\n" }
    if rng.below(2) == 0 {
      text += "freezes {3 + rng.below(12)} days\nthaws {rng.below(3)} nights\n"
    }

    text += ingredients(number, edit rng)
    _ = book_file.parse(text) catch mistake {
      expect mistake.message.contains("would always expire")
      continue
    }

    return text
  }
}

fn ingredients(choices: Int, edit rng: Rng) -> Text {
  var text = "5 g sugar\n"
  for number in 0..choices {
    if rng.below(5) < 2 { text += "{10 + 10 * rng.below(6)} g r{number}\n" }
  }

  text
}

// Returns the kitchen on the night of January 5. Lines that it refuses are left out.
pub fn new_kitchen(book: Book, edit rng: Rng) -> Kitchen {
  var kitchen = Kitchen { night: january(0) }
  for day in 1..=5 {
    heading = "night {date_text(january(day))}\n"
    kitchen = night.enter(kitchen, book, heading)
    for _ in 0..rng.below(16) {
      kitchen = night.enter(
        kitchen,
        book,
        heading + line(kitchen, edit rng),
        is_more: true,
      ) catch _ {
        continue
      }
    }
  }

  kitchen
}

fn line(kitchen: Kitchen, edit rng: Rng) -> Text {
  tub = "#{rng.below(kitchen.last_number + 1)}"
  date = date_text(january(6 + rng.below(7)))
  match rng.below(12) {
    0..=3 => "made {1 + rng.below(3)} batches r{rng.below(recipe_count)}"
    4 | 5 => "froze {tub}"
    6 => "froze 50 g of {tub}"
    7 => "thawed {tub}"
    8 => "remixed {tub} into #{kitchen.last_number}"
    9 => "booked {date} {rng.below(20)} covers"
    else => "booked {date} {rng.below(9)} d{rng.below(dessert_count)}"
  }
}
