// Looks for portions that the rules of thumb left short, by planning them again together with their
// rivals for the tubs. A Rescue only proposes, and `rescue_shortages` takes a proposal once it has
// been checked and made into a Plan.
import ./bookings { Order }
import ./exact { Choices }
import ./fixed_work { FixedWork }
import ./linear { Goal, Solver }
import ./plan { Plan }
import ./reach { Reach }
import ./release { Released, release }
import ./schedule { TooLate, bottleneck }
import ./share { Cause, Guests, Share, have_same_orders, serves, to_plan }
import ./situation { Situation }

// An exact search can take any length of time, so one list gets this much of the solver's effort,
// which is a fraction of a second. It's counted and not timed, so that a list is always the same.
const effort_per_list = 150_000_000

// Once that's spent, each shortage still gets one small try, up to this much more in all. So a
// large kitchen's hard shortages don't keep an easy one from being mended.
const overdraft = 200_000_000
const effort_per_small_try = 1_000_000

// What it costs, in the same units, to go over a part, a plan's step or a problem's unknown.
const effort_per_item = 500

// Most shortages are settled with little effort, so each may spend several times an even share of
// what's left. But it never gets over half, so that some is left for the next, or under a fiftieth,
// so that it has a chance among hundreds. These are judgments, and changing one changes some lists.
const even_shares_allowed = 4
const smallest_divisor = 2
const largest_divisor = 50

// A small problem is far quicker to solve, so a shortage is tried with this many of its closest
// rivals, and then with several times as many while there's effort for it.
const first_rivals = 8
const rivals_growth = 4

// Returns what one shortage may spend, if this many of its kind are `waiting`, counting itself.
fn effort_for_one(effort_left: Int, waiting: Int) -> Int {
  effort_left / (waiting / even_shares_allowed).clamp(smallest_divisor, largest_divisor)
}

// The booked portions of the share `at`, or its others.
data Part { guests: Guests, at: Size }

// Booked parts have first call on the tubs, and within each kind, the earlier shares do.
fn Part.rank(self) -> (Bool, Size) { (@guests is :walk_ins, @at) }

// Returns every part of the shares, by rank.
fn parts_in_order(shares: [Share]) -> List<Part> {
  Guests.all.flat_map(guests => List.filled_by(shares.size, at => Part { guests, at }))
}

fn Part.wanted(self, shares: [Share]) -> Order {
  Order { ..shares[@at].order, portions: shares[@at].wanted_by(@guests) }
}

fn Part.planned(self, shares: [Share]) -> Int { shares[@at].planned_for(@guests) }

// The portions for every part, by rank, and the work that makes them possible.
data Proposal { planned: Map<Part, Int>, work: FixedWork }

// Lists compare as words do in a dictionary. So the first part that the two proposals treat
// differently decides, however many portions the parts after it gain or lose.
fn Proposal.is_better_than(self, other: Proposal) -> Bool {
  @planned.values() > other.planned.values()
}

// A booked portion is only lost if a booking that comes before it has gained one.
spec fn is_fair_change(before: [Share], after: [Share]) -> Bool {
  after.size == before.size and every at, share in before {
    if after[at].planned < min(share.planned, share.booked) {
      any earlier in 0..at {
        before[earlier].planned < min(after[earlier].planned, before[earlier].booked)
      }
    }
  }
}

// Gives each shortage in turn, the booked ones first, whatever more an exact search can find for
// it.
pub fn rescue_shortages(situation: Situation, edit shares: List<Share>, take plan: Plan) -> Plan {
  proved require serves(plan, shares, situation)
  claim if succeeds { serves(result, shares, situation) }
  claim if succeeds {
    have_same_orders(shares, old shares) and is_fair_change(old shares, shares)
  }

  before = copy shares
  var rescue = Rescue(situation)
  for part in parts_in_order(before) {
    invariant serves(plan, shares, situation)
    invariant have_same_orders(shares, before) and is_fair_change(before, shares)

    proposal = rescue.propose(plan, shares, part) else continue
    changed = with_portions(before, proposal.planned, shares[part.at].cause)
    orders = to_plan(changed, changed.size)
    plan = schedule.plan_all(situation, orders, proposal.work) catch TooLate(_) { continue }
    shares = changed
  }

  // What's lacking for one more portion may now be something else.
  for at, edit share in shares {
    if share.planned == before[at].planned { continue }
    one = Order { ..share.order, portions: 1 }
    if bottleneck(Situation { ..situation, tubs: plan.tubs }, [one]) is some(name) {
      share.cut(share.planned, name)
    }
  }

  plan
}

// Gives the shares what's `planned` for their parts. Any that's newly short has this `cause`.
fn with_portions(before: [Share], planned: Map<Part, Int>, cause: Cause?) -> List<Share> {
  claim have_same_orders(result, before) and is_fair_change(before, result)

  var shares = List<Share>(), has_gained = false
  spec var gainer = 0
  for at, share in before {
    invariant if has_gained {
      0 <= gainer < at
        and before[gainer].planned < min(shares[gainer].planned, before[gainer].booked)
    }

    portions = planned[Part { guests: :booked, at }] + planned[Part { guests: :walk_ins, at }]
    if not 0 <= portions <= share.order.portions { panic("no part gets more than it wants") }
    if portions < min(share.planned, share.booked) and not has_gained {
      panic("a booked portion only gives way to an earlier one")
    }

    if not has_gained and share.planned < min(portions, share.booked) {
      has_gained = true
      spec gainer = at
    }

    shares.push(share.replanned(portions, cause))
  }

  shares
}

type Rescue {
  situation: Situation,
  reach: Reach,
  components: Map<Size, Set<Text>> = Map(),  // What each share may compete for.
  effort_left: Int = effort_per_list,
}

fn Rescue.new(situation: Situation) -> Rescue { Rescue { situation, reach: Reach(situation) } }

// Tries to plan more of one part, at the cost of none but those after it. The `plan` serves what
// the shares have so far, and they have to be for the same orders each time.
fn Rescue.propose(edit self, plan: Plan, shares: [Share], part: Part) -> Proposal? {
  lacking = try shares[part.at].lacking_for(part.guests)
  if @effort_left <= -overdraft
      or @reach.most_portions(part.wanted(shares)) <= F64(part.planned(shares)) {
    return none
  }

  waiting = shares[part.at..].count(share => share.lacking_for(part.guests) is not none)
  reserve = @effort_left - effort_for_one(@effort_left, waiting)
  rivals = @rivals(shares, part, lacking)
  var best: Proposal? = none, count = first_rivals
  loop {
    effort_before = @effort_left
    group = (rivals.first_items(count) + [part]).sorted_by(member => member.rank())
    if @replan(plan, shares, group, part, reserve) is some(found) {
      if best.map(so_far => found.is_better_than(so_far)) else true { best = found }
    }

    can_afford_more = @effort_left - reserve > 2 * (effort_before - @effort_left)
    if count >= rivals.size or not can_afford_more { return best }
    count *= rivals_growth
  }
}

// Returns the planned parts that compete with this one: first for what it lacks, then for anything
// that those need, and so on. Of each kind, the closest in time come first.
fn Rescue.rivals(edit self, shares: [Share], part: Part, lacking: Str) -> List<Part> {
  parts = parts_in_order(shares)
  @effort_left -= effort_per_item * parts.size
  var others = List<Part>()
  for other in parts {
    if other != part and other.planned(shares) == 0 { continue }
    if not @components.has(other.at) {
      @components[other.at] = @reach.scarce_components(shares[other.at].order)
    }

    if other != part and not @components[other.at].is_empty() { others.push(other) }
  }

  others.sort_by(other => (shares[other.at].order.day - shares[part.at].order.day).abs())
  var contested: Set<Text> = Set.of([lacking]), rivals = List<Part>()
  loop {
    known = contested.size
    joining = others.filter(other => @components[other.at].has_any(contested))
    others.retain(other => not @components[other.at].has_any(contested))
    rivals.extend(joining)
    for member in joining + [part] { contested.add_all(@components[member.at]) }
    if contested.size == known { return rivals }
  }
}

// Plans a group of parts afresh, from what the others leave. It stops at the `reserve` of effort.
fn Rescue.replan(
  edit self,
  plan: Plan,
  shares: [Share],
  group: [Part],
  part: Part,
  reserve: Int,
) -> Proposal? {
  freed = group.map(member => Order { ..shares[member.at].order, portions: member.planned(shares) })
  Released { work, spare } = release(edit @reach, @situation.tubs, plan, freed)
  var reach = Reach(Situation { ..@situation, tubs: spare })
  choices = Choices(edit reach, group.map(member => member.wanted(shares)))
  @effort_left -= effort_per_item * (plan.steps.size + 4 * choices.problem.size())
  allowance = max(@effort_left - reserve, effort_per_small_try)
  if choices.problem.effort_to_start() > allowance / 2 { return none }

  var search = Search { solver: Solver(choices.problem), unknowns: choices.portions, allowance }

  is_better = search.share_out(shares, group, group.count(member => member.rank() < part.rank()))
  @effort_left -= search.solver.effort
  if not is_better { return none }

  planned = Map.of(parts_in_order(shares), each => (each, each.planned(shares)))
  var proposal = Proposal { planned, work }
  for position, member in group { proposal.planned[member] = search.portions[position] }
  choices.add_work(search.answer, edit proposal.work)
  proposal
}

// `answer` is a way to serve the `portions` of each part in a group.
type Search {
  solver: Solver,
  unknowns: List<Size>,
  allowance: Int,
  portions: List<Int> = [],
  answer: List<Int> = [],
  has_given_up: Bool = false,
}

// Gives the group's part `at` all that the earlier ones leave, and then each later one as much as
// is left of what it had. Returns false if that's no better than before.
fn Search.share_out(edit self, shares: [Share], group: [Part], at: Size) -> Bool {
  had = group.map(member => member.planned(shares))
  @portions = had[..=at] + List.filled(had.size - at - 1, 0)
  @raise(at, group[at].wanted(shares).portions)
  if @portions[at] == had[at] { return false }

  if not @fits(@portions[..=at] + had[at + 1..], :any) {
    for later in at + 1..had.size {
      @has_given_up = false
      @raise(later, had[later])

      // A booked portion is only taken away if it's known to be in the way.
      if @has_given_up and group[later].guests is :booked and @portions[later] < had[later] {
        return false
      }
    }
  }

  _ = @fits(@portions, :cheapest)
  true
}

// The answer is usually no more portions or all of them, so those are tried before bisecting.
fn Search.raise(edit self, at: Size, most: Int) {
  var too_many = most + 1, tries = 0
  while @portions[at] + 1 < too_many {
    var portions = copy @portions
    portions[at] = match tries {
      0 => @portions[at] + 1
      1 => most
      else => (@portions[at] + too_many) / 2
    }

    if not @fits(portions, :any) { too_many = portions[at] }
    tries += 1
  }
}

// Keeps the portions, if a way to serve them is found.
fn Search.fits(edit self, portions: [Int], goal: Goal) -> Bool {
  for at, unknown in @unknowns { @solver.fix(unknown, portions[at]) }
  outcome = @solver.solve(goal, (@allowance - @solver.effort) / 2)
  if not outcome.is_complete { @has_given_up = true }
  @answer = outcome.values else return false
  @portions = portions
  true
}
