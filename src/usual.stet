// The usual week: which days are closed, and how many guests come on the others.
import ./mistake { Mistake }
import ./units { Count, Day }

pub type Weekday = monday | tuesday | wednesday | thursday | friday | saturday | sunday
pub type Trade = covers(Count) | closed

// At least one weekday is open, so there's always a next open day.
pub type Usual { trades: Map<Weekday, Trade> }

pub fn Usual.new() -> Usual { Usual { trades: Map() } }

pub fn Usual.add(edit self, weekday: Weekday, trade: Trade) {
  if @trades.has(weekday) { fail Mistake("{weekday.name} is already given above") }
  if trade is :closed and @trades.count((_, other) => other is :closed) == 6 {
    fail Mistake("all seven days can't be closed")
  }

  @trades[weekday] = trade
}

pub fn Usual.on(self, day: Day) -> Trade { @trades.get(weekday_of(day)) else :covers(0) }

pub fn Usual.is_ever_closed(self) -> Bool { @trades.any((_, trade) => trade is :closed) }

// Day 0 was a Thursday.
fn weekday_of(day: Day) -> Weekday { Weekday.all[(day.floor_mod(7) + 3) % 7] }

expect weekday_of(units.parse_day("2027-01-11")) == :monday
expect weekday_of(units.parse_day("2999-12-29")) == :sunday
