import ./book { Book }
import ./book_file
import ./kitchen { Kitchen }
import ./night
import ./units { Day }

pub const example_recipes: Str = embed "../example/recipes.txt"

pub fn example_book() -> Book { book_file.parse(example_recipes) }

pub fn january(day: Int) -> Day { units.parse_day("2027-01-01") + day - 1 }

// Enters each night's lines on its day of January 2027.
pub fn kitchen_after(book: Book, nights: [(Int, Str)]) -> Kitchen {
  var kitchen = Kitchen { night: january(0) }
  for (day, lines) in nights {
    kitchen = night.enter(kitchen, book, "night {units.date_text(january(day))}\n{lines}")
  }

  kitchen
}

// Writes the lines that close these days of January 2027.
pub fn closed(first: Int, last: Int) -> Text {
  List
    .filled_by(last + 1 - first, at => "expect {units.date_text(january(first + at))} closed\n")
    .join("")
}

// Leaves out the blank lines, and the spaces that line up columns.
pub fn plain_lines(text: Str) -> List<Text> {
  text.lines().filter(line => not line.is_blank()).map(line => line.words().list().join(" "))
}
