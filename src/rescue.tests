// A proposal for two shares, with their booked portions and then their others.
fn proposal(booked: [Int], walk_ins: [Int]) -> Proposal {
  portions = booked + walk_ins
  var planned = Map<Part, Int>()
  for position, part in parts_in_order(two_shares()) { planned[part] = portions[position] }
  Proposal { planned, work: FixedWork {} }
}

fn two_shares() -> List<Share> {
  List.filled_by(2, day => Share(Order { day, dessert: "tart", portions: 10 }, 4, none))
}

test "the parts come by rank, and divide what's planned with the booked guests first" {
  var shares = two_shares()
  shares[0].cut(7, "dough")
  shares[1].cut(3, "cream")
  parts = parts_in_order(shares)
  expect parts.map(part => part.rank()).is_sorted()
  expect parts.map(part => part.wanted(shares).portions) == [4, 4, 6, 6]
  expect parts.map(part => part.planned(shares)) == [4, 3, 3, 0]
  expect parts.map(part => "{shares[part.at].lacking_for(part.guests) else "nothing"}")
    == ["nothing", "cream", "dough", "nothing"]
}

test "one more portion for an earlier part is better than any number for later ones" {
  expect proposal([1, 0], [0, 0]).is_better_than(proposal([0, 4], [6, 6]))
  expect proposal([4, 1], [0, 0]).is_better_than(proposal([4, 0], [6, 6]))
  expect not proposal([4, 4], [2, 6]).is_better_than(proposal([4, 4], [3, 0]))
  expect not proposal([4, 4], [3, 0]).is_better_than(proposal([4, 4], [3, 0]))
}

test effort_for_one {
  1000, 1   => 500
  1000, 40  => 100
  1000, 999 => 20
}
