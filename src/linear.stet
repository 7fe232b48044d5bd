// Finds amounts, some of them whole numbers, whose weighted sums stay within given limits: an
// integer linear program. It works in floats, so an answer is a proposal that has to be checked.

// Differences smaller than this are put down to rounding.
const tolerance = 0.000_000_1
const negligible = 0.000_000_000_01

// Large counts can be narrowed by one at a time, which would otherwise overflow the stack.
const max_depth = 2000

pub data Term { unknown: Size, factor: F64 }

data Unknown { low: F64, high: F64, cost: F64 = 0.0, is_whole: Bool = false }
data Limit { terms: List<Term>, low: F64, high: F64 }

pub type Problem { unknowns: List<Unknown> = [], limits: List<Limit> = [] }

pub fn Problem.new() -> Problem { Problem {} }

// Adds a whole number from 0 to `high`. The search settles them in the order that they're added.
pub fn Problem.count(edit self, high: F64, cost: Int = 0) -> Size {
  @unknowns.push(Unknown { low: 0.0, high, cost: F64(cost), is_whole: true })
  @unknowns.size - 1
}

// Adds any amount from 0 to `high`.
pub fn Problem.amount(edit self, high: F64) -> Size {
  @unknowns.push(Unknown { low: 0.0, high })
  @unknowns.size - 1
}

pub fn Problem.highest(self, terms: [Term]) -> F64 {
  terms.sum(term => max(term.factor, 0.0) * @unknowns[term.unknown].high)
}

pub fn Problem.at_most(edit self, take terms: List<Term>, high: F64) {
  lowest = terms.sum(term => min(term.factor, 0.0) * @unknowns[term.unknown].high)
  @limits.push(Limit { terms, low: min(lowest, high), high })
}

pub fn Problem.exactly(edit self, take terms: List<Term>, total: F64) {
  @limits.push(Limit { terms, low: total, high: total })
}

pub fn Problem.size(self) -> Int { @unknowns.size + @limits.size }

pub fn Problem.effort_to_start(self) -> Int { @unknowns.size * @limits.size }

pub type Goal = any | cheapest

// `values` has each count, with 0 for the amounts, or is none if no answer was found. If the search
// `is_complete`, there is no better answer.
pub data Outcome { values: List<Int>?, is_complete: Bool }

// Branch and bound, over the dual simplex method. Each limit's sum is one more unknown, and the
// table gives one unknown for each row as a weighted sum of those for the columns. The columns'
// unknowns sit at whichever end of their range is cheaper. That can be restored after any range has
// changed, so one table serves every branch and every search.
pub type Solver {
  unknowns: List<Unknown>,
  values: List<F64>,
  rows: List<Size>,
  columns: List<Size>,
  cells: List<F64>,
  prices: List<F64>,         // What one more of each column's unknown costs, in all.
  pub readonly effort: Int,  // The work done so far, in steps of about one multiplication.
}

pub fn Solver.new(problem: Problem) -> Solver {
  Problem { unknowns, limits } = problem
  var cells = List.filled(limits.size * unknowns.size, 0.0)
  for row, limit in limits {
    for term in limit.terms { cells[row * unknowns.size + term.unknown] += term.factor }
  }

  Solver {
    unknowns: unknowns + limits.map(limit => Unknown { low: limit.low, high: limit.high }),
    values: List.filled(unknowns.size + limits.size, 0.0),
    rows: List.filled_by(limits.size, row => unknowns.size + row),
    columns: List.filled_by(unknowns.size, column => column),
    effort: problem.effort_to_start(),
    cells,
    // Slightly uneven prices keep the method from going round in circles among equal answers.
    prices: List.filled_by(unknowns.size, at => unknowns[at].cost + tolerance * F64(50 + at % 47)),
  }
}

pub fn Solver.fix(edit self, unknown: Size, value: Int) {
  @unknowns[unknown].low = F64(value)
  @unknowns[unknown].high = F64(value)
}

// Stops with the best answer so far once it has spent its `allowance` of effort.
pub fn Solver.solve(edit self, goal: Goal, allowance: Int) -> Outcome {
  var outcome = Outcome { values: none, is_complete: true }
  @branch(goal, @effort + allowance, 0, edit outcome)
  outcome
}

fn Solver.cost(self, value_of: fn(Size) -> F64) -> F64 {
  var total = 0.0
  for at, unknown in @unknowns { total += unknown.cost * value_of(at) }
  total
}

fn Solver.branch(edit self, goal: Goal, deadline: Int, depth: Int, edit outcome: Outcome) {
  if goal is :any and outcome.values is not none { return }

  match if depth < max_depth { @relax(deadline) } else { Relaxed.given_up } {
    :met => {}
    :impossible => return
    :given_up => {
      outcome.is_complete = false
      return
    }
  }

  // Costs are whole numbers, so a better answer saves at least 1.
  if outcome.values is some(best) and @cost(at => @values[at]) > @cost(at => F64(best[at])) - 0.5 {
    return
  }

  at = @first_fraction() else {
    outcome.values = List.filled_by(@values.size, at => @count(at))
    return
  }

  range = copy @unknowns[at]
  below = @values[at].floor()
  for half in [Unknown { ..range, low: below + 1.0 }, Unknown { ..range, high: below }] {
    @unknowns[at] = half
    @branch(goal, deadline, depth + 1, edit outcome)
  }

  @unknowns[at] = range
}

fn Solver.count(self, at: Size) -> Int {
  if not @unknowns[at].is_whole { return 0 }
  @values[at].round().to_int() else panic("a count is within its range")
}

fn Solver.first_fraction(self) -> Size? {
  for at, unknown in @unknowns {
    if unknown.is_whole and (@values[at] - @values[at].round()).abs() > 2.0 * tolerance {
      return at
    }
  }

  none
}

type Relaxed = met | impossible | given_up

// Finds the cheapest values that are all in range, whether or not they're whole.
fn Solver.relax(edit self, deadline: Int) -> Relaxed {
  @effort += 4 * @unknowns.size
  for column in 0..@columns.size {
    unknown = @unknowns[@columns[column]]
    @move(column, if @prices[column] < 0.0 { unknown.high } else { unknown.low })
  }

  while @effort < deadline {
    (row, target) = @furthest_out() else return :met
    gap = target - @values[@rows[row]]
    column = @cheapest_lever(row, gap) else return :impossible
    @move(column, @values[@columns[column]] + gap / @cells[row * @columns.size + column])
    @values[@rows[row]] = target
    @pivot(row, column)
  }

  :given_up
}

// Changes a column's unknown, and with it those of the rows.
fn Solver.move(edit self, column: Size, value: F64) {
  step = value - @values[@columns[column]]
  if step == 0.0 { return }

  @values[@columns[column]] = value
  for row, at in @rows { @values[at] += step * @cells[row * @columns.size + column] }
  @effort += 4 * @rows.size
}

// Returns the row whose unknown is furthest out of range, and the end that it has to get back to.
fn Solver.furthest_out(self) -> (Size, F64)? {
  var found: (Size, F64)? = none, furthest = tolerance
  for row, at in @rows {
    target = @values[at].clamp(@unknowns[at].low, @unknowns[at].high)
    if (target - @values[at]).abs() > furthest {
      furthest = (target - @values[at]).abs()
      found = (row, target)
    }
  }

  found
}

// Returns the column that can move the row's unknown towards its range at the least cost.
fn Solver.cheapest_lever(self, row: Size, gap: F64) -> Size? {
  var found: Size? = none, cheapest = F64.infinity()
  for column, at in @columns {
    factor = @cells[row * @columns.size + column]
    if factor.abs() < 100.0 * negligible { continue }
    end = if factor * gap > 0.0 { @unknowns[at].high } else { @unknowns[at].low }
    if @values[at] != end and (@prices[column] / factor).abs() < cheapest {
      cheapest = (@prices[column] / factor).abs()
      found = column
    }
  }

  found
}

// Swaps a row's unknown with a column's. Most cells are 0, and are skipped.
fn Solver.pivot(edit self, row: Size, column: Size) {
  width = @columns.size
  factor = replace(edit @cells[row * width + column], -1.0)
  var solved = List<(Size, F64)>()
  for other in 0..width {
    edit cell = @cells[row * width + other]
    if cell.abs() < negligible { continue }
    cell /= -factor
    solved.push((other, cell))
  }

  for other in 0..@rows.size {
    if other == row or @cells[other * width + column] == 0.0 { continue }
    substitute(edit @cells[other * width..(other + 1) * width], column, solved)
    @effort += 2 * solved.size
  }

  substitute(edit @prices, column, solved)
  swap(edit @rows[row], edit @columns[column])
  @effort += 4 * @unknowns.size
}

// Replaces a column's unknown in a weighted sum by what it was `solved` to be.
fn substitute(edit sum: [F64], column: Size, solved: [(Size, F64)]) {
  weight = replace(edit sum[column], 0.0)
  for (other, factor) in solved {
    total = sum[other] + weight * factor
    sum[other] = if total.abs() < negligible { 0.0 } else { total }
  }
}
