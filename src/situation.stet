// What every stage of planning starts from.
import ./book { Book }
import ./calendar { Calendar }
import ./kitchen { Kitchen }
import ./tub { Tub }
import ./units { Day }

// The recipes, the open days and the tubs, on the morning of `today`.
pub data Situation { book: read Book, calendar: Calendar, tubs: [Tub], today: Day }

pub fn Situation.new(book: Book, kitchen: Kitchen, today: Day) -> Situation {
  Situation { book, calendar: kitchen.calendar(book), tubs: kitchen.tubs, today }
}
