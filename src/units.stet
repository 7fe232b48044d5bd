// Weights and days. The upper limits are far beyond any kitchen, and only keep sums in range.
import time
import zone
import ./mistake { Mistake }

// Tenths of a gram matter for salt and gelatin.
pub type Weight = Decimal(1)
pub type Grams = Weight where 0 <= it <= 1_000_000_000

// Days since 1970. Work is done in a day's morning, and desserts are served in its evening.
pub type Day = Int
pub type Days = Int where 0 <= it <= 10_000
pub type Count = Int where 0 <= it <= 1_000_000

// Returns `grams * numerator / denominator`, rounded up so that a recipe never falls short.
pub fn scale(grams: Weight, numerator: Int, denominator: Int = 1) -> Grams {
  require numerator >= 0 and denominator > 0
  claim if succeeds {
    result.units == (grams.units * numerator).ceil_div(denominator)
  }

  to_grams(grams.mul_div(numerator, denominator, :up) else fail too_heavy())
}

pub fn batches_for(needed: Weight, batch: Grams) -> Int {
  require needed >= 0 and batch > 0

  // That's enough, and one fewer wouldn't be.
  claim (result - 1) * batch.units < needed.units <= result * batch.units

  needed.units.ceil_div(batch.units)
}

pub fn to_grams(weight: Weight) -> Grams { Grams.of(weight) else fail too_heavy() }

fn too_heavy() -> Mistake { Mistake("that comes to more than 1,000 tonnes of one thing") }

pub fn weight_text(grams: Weight) -> Text {
  "{grams.text().without_trailing_zeros().with_commas()} g"
}

// Reads a date such as 2027-01-08.
pub fn parse_day(text: Str) -> Day {
  day_of(time.Date.parse(text) else fail Mistake("expected a date such as 2027-01-08"))
}

pub fn day_of(date: time.Date) -> Day {
  if not 2000 <= date.year <= 2999 { fail Mistake("the year has to be from 2000 to 2999") }
  date.day_number()
}

pub fn year(day: Day) -> Int { time.Date.from_day_number(day).year }

// Writes a day as the chef types it: 2027-01-08.
pub fn date_text(day: Day) -> Text { "{time.Date.from_day_number(day)}" }

// Writes a day as it goes on a label: Fri 8 Jan.
pub fn day_text(day: Day) -> Text {
  zone.format("%a %-d %b", time.Date.from_day_number(day).start_of_day())
}

expect scale(100, 1, 3) == 33.4
expect scale(1_000_000_000, 2) fails Mistake { .. }
expect scale(1_000_000_000, Int.max_value()) fails Mistake { .. }
expect weight_text(1200) == "1,200 g" and weight_text(2.5) == "2.5 g" and weight_text(0) == "0 g"
expect day_text(parse_day("2027-01-08")) == "Fri 8 Jan"
expect date_text(parse_day("2028-02-28") + 1) == "2028-02-29"
expect parse_day("2027-02-29") fails Mistake { .. }
expect parse_day("9999-12-31") fails Mistake { .. }
