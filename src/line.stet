// Reads the words, numbers and names on a line of the recipe book or of a night's entry.
import scan
import unicode
import ./mistake { Mistake }
import ./units { Count, Day, Days, Grams }
import ./usual { Trade }

const letters = ascii_set_where(c => c is 'a'..='z')
const digits = ascii_set("0123456789")
const decimal_digits = ascii_set("0123456789.")
const date_digits = ascii_set("0123456789-")

type Kilograms = Decimal(4)

pub type Line { scanner: scan.Scanner }

// Calls `read` with each line that isn't blank or a comment, in lower case, and with its number.
// `read` has to use up the line. A mistake gets the line's number. In a text that `names_tubs`, a
// line that begins like "#3" isn't a comment.
pub fn each_line(text: Str, read: fn(edit Line, Int) fails Mistake, names_tubs: Bool = false) {
  for index, typed in text.trim_prefix("\u{feff}").lines() {
    key = unicode.name_key(typed)
    tidy = key.words().list().join(" ")
    is_tub = names_tubs and tidy.get(1) is some('0'..='9')
    if tidy.is_empty() or (tidy.starts_with("#") and not is_tub) { continue }

    var line = Line { scanner: scan.new(tidy) }
    {
      if tidy.chars.any(c => c.is_unsafe_to_print()) { fail Mistake("it has a control character") }
      read(edit line, index + 1)
      line.expect_end()
    } catch mistake {
      fail mistake.at("line {index + 1}")
    }
  }
}

fn Line.expect_end(edit self) {
  if @scanner.skip_to_token() is not none {
    fail Mistake("didn't expect '{@scanner.eat_until('\n')}'")
  }
}

// Consumes these words if they come next.
pub fn Line.eat(edit self, words: Str) -> Bool { @scanner.eat_keyword(words, letters) }

pub fn Line.eat_symbol(edit self, symbol: Str) -> Bool { @scanner.eat_token(symbol) }

pub fn Line.is_at_number(edit self) -> Bool {
  @scanner.skip_to_token() is some(byte) and byte.is_digit()
}

// A name runs to the next comma, to the second tub of a remix, or to the end of the line.
pub fn Line.name(edit self) -> Text {
  var ahead = copy @scanner
  (before_tub, _) = ahead.eat_until(',').cut_text(" into #")
  _ = @scanner.eat(before_tub)
  name = before_tub.trim()
  if name.is_empty() { fail Mistake("expected a name") }
  name
}

pub fn Line.number(edit self) -> Int {
  @scanner.eat_word(decimal_digits).to_int() else fail Mistake("expected a whole number")
}

pub fn Line.count(edit self) -> Count {
  Count.of(@number()) else fail Mistake("expected a number up to a million")
}

// Reads a count with its noun, as in "2 batches", or consumes nothing if the noun isn't there.
pub fn Line.count_of(edit self, singular: Str, plural: Str) -> Count? {
  var ahead = copy self
  _ = ahead.scanner.eat_word(digits)
  if not (ahead.eat(singular) or ahead.eat(plural)) { return none }
  count = @count()
  self = ahead
  count
}

// Reads "40 covers" or "closed".
pub fn Line.trade(edit self) -> Trade {
  if @eat("closed") { return :closed }
  :covers(@count_of("cover", "covers") else fail Mistake("expected '40 covers' or 'closed'"))
}

// Reads how long something has to rest or thaw.
pub fn Line.wait(edit self) -> Days {
  if @eat("overnight") { return 1 }
  count = @count_of("day", "days")
    else @count_of("night", "nights")
    else fail Mistake("expected a time such as 2 days or 1 night")
  to_days(count)
}

// Reads how long something lasts. That counts its first day, so it isn't a number of nights.
pub fn Line.life(edit self) -> Days {
  count = @count_of("day", "days")
    else fail Mistake("expected days, counting the first. What lasts overnight lasts 2 days")
  to_days(count)
}

fn to_days(count: Count) -> Days {
  Days.of(count) else fail Mistake("expected at most 10,000 days")
}

// Reads a weight above zero, as in "250 g" or "1.5kg".
pub fn Line.grams(edit self) -> Grams {
  number: Text = @scanner.eat_word(decimal_digits)
  tenths = if @eat("kg") {
    Kilograms.read(number)?.units
  } else if @eat("g") {
    units.Weight.read(number)?.units
  } else {
    none
  }

  weight = units.Weight.units(tenths else fail Mistake("expected a weight such as 250 g or 1.5 kg"))
  if weight == 0 { fail Mistake("a weight has to be above zero") }
  Grams.of(weight) else fail Mistake("a weight can be at most 1,000 tonnes")
}

pub fn Line.day(edit self) -> Day { units.parse_day(@scanner.eat_word(date_digits)) }

// Consumes a comma and these words, if both come next.
pub fn Line.eat_clause(edit self, words: Str) -> Bool {
  var ahead = copy self
  if not (ahead.eat_symbol(",") and ahead.eat(words)) { return false }
  self = ahead
  true
}

// Reads a comma, these words and a date, if they come next.
pub fn Line.day_after(edit self, words: Str) -> Day? {
  if @eat_clause(words) { @day() } else { none }
}
