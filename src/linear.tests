import random

const plenty = 1_000_000_000

// Each of the four counts is from 0 to 3, so a number below 256 stands for a choice of them all.
fn counts_of(choice: Int) -> List<F64> { List.filled_by(4, at => F64(choice / 4.pow(at) % 4)) }

fn weighted(terms: [Term], values: [F64]) -> F64 {
  terms.sum(term => term.factor * values[term.unknown])
}

fn new_terms(edit rng: random.Rng, low: Int) -> List<Term> {
  List.filled_by(4, unknown => Term { unknown, factor: F64(low + rng.below(11)) })
}

test "it finds the cheapest of all the choices, each time that a count is fixed anew" {
  var rng = random.new(each(0..300))
  costs = new_terms(edit rng, 0)
  limits = List.filled_by(3, _ => (new_terms(edit rng, -6), F64(rng.below(12) - 6)))
  (balanced, total) = (new_terms(edit rng, -5), F64(rng.below(4)))

  var problem = Problem()
  for cost in costs {
    _ = problem.count(3.0, cost.factor.to_int() else panic("it's small"))
  }

  for (terms, high) in limits { problem.at_most(terms, high) }
  problem.exactly(balanced + [Term { unknown: problem.amount(2.5), factor: 1.0 }], total)

  var solver = Solver(problem)
  for first in [2, 0, 3, 1] {
    allowed = List.filled_by(256, counts_of).filter(counts => {
      counts[0] == F64(first)
        and limits.all(((terms, high)) => weighted(terms, counts) <= high)
        and total - 2.5 <= weighted(balanced, counts) <= total
    })

    solver.fix(0, first)
    for goal in Goal.all {
      Outcome { values, is_complete } = solver.solve(goal, plenty)
      expect is_complete and (values is none) == allowed.is_empty()
      found = (values else continue).map(count => F64(count))
      expect allowed.any(counts => counts[..] == found[..4])
      if goal is :cheapest {
        expect allowed.all(counts => weighted(costs, found) <= weighted(costs, counts))
      }
    }
  }
}

test "it says when it has run out of effort, and can still be used" {
  // No even numbers add up to an odd one, but it takes many branches to find that out.
  var problem = Problem()
  odd = Term { unknown: problem.count(1.0), factor: 1.0 }
  evens = List.filled_by(40, _ => Term { unknown: problem.count(1.0), factor: 2.0 })
  problem.exactly(evens + [odd], 41.0)

  var solver = Solver(problem)
  solver.fix(odd.unknown, 0)
  expect solver.solve(:any, 100_000) == Outcome { values: none, is_complete: false }
  expect solver.effort < 110_000

  solver.fix(odd.unknown, 1)
  expect solver.solve(:any, 100_000).values is not none
}

test "it gives up on a search that only narrows large counts by one at a time" {
  var problem = Problem()
  terms = [2.0, -2.0].map(factor => Term { unknown: problem.count(1_000_000.0), factor })
  problem.exactly(terms, 1.0)
  var solver = Solver(problem)
  expect solver.solve(:any, plenty) == Outcome { values: none, is_complete: false }
}
