// Enters the same lines in the program and in a ledger, and expects the two to agree at every step.
import ./book { Book }
import ./kitchen { Kitchen }
import ./ledger { Entry, History, Label, Ledger, Tenths }
import ./night
import ./units { Day, date_text }

pub data Station { book: Book, kitchen: Kitchen, ledger: Ledger }

pub fn Station.new(book: Book, night: Day) -> Station {
  Station { book, kitchen: Kitchen { night }, ledger: Ledger { today: night } }
}

pub fn Station.next_night(edit self) {
  @ledger.pass_night()
  @kitchen = night.enter(@kitchen, @book, @heading())
  @expect_agreement()
}

pub fn Station.heading(self) -> Text { "night {date_text(@ledger.today)}\n" }

// Adds a line to tonight's entry, and says whether it was accepted.
pub fn Station.enter(edit self, entry: Entry) -> Bool {
  typed = @heading() + typed_line(entry)
  var after = copy @ledger
  after.enter(@book, entry) catch _ {
    expect night.enter(@kitchen, @book, typed, is_more: true) fails _
    return false
  }

  @ledger = after
  @kitchen = night.enter(@kitchen, @book, typed, is_more: true)
  @expect_agreement()
  true
}

// A tub in the freezer has no ready date yet.
data Facts {
  number: Int,
  name: Text,
  weight: Tenths,
  made: Day,
  ready: Day?,
  use_by: Day,
  inherited: Day?,
  history: History,
}

pub fn Station.expect_agreement(self) {
  today = @ledger.today
  recorded = @kitchen.tubs.map(tub => Facts {
    number: tub.number,
    name: tub.name,
    weight: tub.grams.units,
    made: tub.made,
    ready: if tub.state is :frozen(_) { none } else { tub.ready },
    use_by: tub.use_by,
    inherited: tub.inherited,
    history: match tub.state {
      :fresh => :never_frozen
      :frozen(_) => :frozen
      :thawed => :thawed
    },
  })

  expect @kitchen.night == today
  expect recorded == @ledger.jars.map(jar => Facts {
    number: jar.number,
    name: jar.name,
    weight: jar.weight,
    made: jar.made,
    ready: if jar.history is :frozen { none } else { today + jar.nights_to_wait },
    use_by: jar.last_day(today),
    inherited: jar.inherited,
    history: jar.history,
  })
}

// Writes an entry as the chef would type it.
pub fn typed_line(entry: Entry) -> Text {
  match entry {
    :made(name, amount, from, use_by) => {
      quantity = match amount {
        :batches(batches) => "{batches} batches"
        :weight(tenths) => grams(tenths)
      }

      "made {quantity} {name}{sources(from)}{dated("use by", use_by)}"
    }
    :served(name, portions, from) => "served {portions} {name}{sources(from)}"
    :tossed(tub, part) => "tossed {part_of(tub, part)}"
    :froze(tub, part) => "froze {part_of(tub, part)}"
    :thawed(tub) => "thawed {reference(tub)}"
    :benched(tub) => "thawed {reference(tub)}, on the bench"
    :remixed(tub, part, into) => "remixed {part_of(tub, part)} into {reference(into)}"
    :weighed(tub, weight) => "weighed {grams(weight)} in {reference(tub)}"
    :found(name, weight, made, frozen, use_by) => {
      dates = dated("made", made) + dated("frozen", frozen) + dated("use by", use_by)
      "found {grams(weight)} {name}{dates}"
    }
    :covers(day, guests) => "booked {date_text(day)} {guests} covers"
    :preorder(day, name, portions) => "booked {date_text(day)} {portions} {name}"
    :expected(day, guests) => "expect {date_text(day)} {trade_text(guests)}"
  }
}

pub fn trade_text(guests: Int?) -> Text {
  if guests is some(count) { "{count} covers" } else { "closed" }
}

pub fn grams(weight: Tenths) -> Text {
  tenth = if weight % 10 == 0 { "" } else { ".{weight % 10}" }
  "{weight / 10}{tenth} g"
}

fn reference(tub: Label) -> Text {
  match tub {
    :number(number) => "#{number}"
    :new(name) => "new {name}"
  }
}

fn part_of(tub: Label, part: Tenths?) -> Text {
  if part is some(weight) { "{grams(weight)} of {reference(tub)}" } else { reference(tub) }
}

fn sources(tubs: [Label]) -> Text { tubs.map(tub => ", from {reference(tub)}").join("") }

fn dated(words: Str, day: Day?) -> Text {
  if day is some(given) { ", {words} {date_text(given)}" } else { "" }
}
