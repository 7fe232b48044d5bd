// Looks for portions that the rules of thumb left short, by planning them again together with their
// rivals for the tubs. A Rescue only proposes, and `rescue_shortages` takes a proposal once it has
// been checked and made into a Plan.
import ./bookings { Order }
import ./exact { Choices }
import ./fixed_work { FixedWork }
import ./linear { Goal, Solver }
import ./plan { Plan }
import ./reach { Reach }
import ./release { Released, release }
import ./schedule { TooLate, bottleneck }
import ./share { Cause, Share, have_same_orders, serves, to_plan }
import ./situation { Situation }

// An exact search can take any length of time, so one list gets this much of the solver's effort,
// which is a fraction of a second. It's counted and not timed, so that a list is always the same.
const effort_per_list = 150_000_000

// Once that's spent, each shortage still gets one small try, up to this much more in all. So a
// large kitchen's hard shortages don't keep an easy one from being mended.
const overdraft = 200_000_000
const effort_per_small_try = 1_000_000

// What it costs, in the same units, to go over a request, a plan's step or a problem's unknown.
const effort_per_item = 500

// An order's booked portions, or its others. `lacking` is what it's short of, if it is.
data Request { order: Order, planned: Int, is_booked: Bool, lacking: Text? }

// The portions for each request, and the work that makes them possible.
data Proposal { planned: List<Int>, work: FixedWork }

// A booked portion is only lost if a booking that comes before it has gained one.
spec fn is_fair_change(before: [Share], after: [Share]) -> Bool {
  after.size == before.size and every at, share in before {
    if after[at].planned < min(share.planned, share.booked) {
      any earlier in 0..at {
        before[earlier].planned < min(after[earlier].planned, before[earlier].booked)
      }
    }
  }
}

// Gives each shortage in turn, the booked ones first, whatever more an exact search can find for
// it.
pub fn rescue_shortages(situation: Situation, edit shares: List<Share>, take plan: Plan) -> Plan {
  proved require serves(plan, shares, situation)
  claim if succeeds { serves(result, shares, situation) }
  claim if succeeds {
    have_same_orders(shares, old shares) and is_fair_change(old shares, shares)
  }

  before = copy shares
  var rescue = Rescue(situation), requests = requests_of(shares)
  for at in 0..requests.size {
    invariant serves(plan, shares, situation)
    invariant have_same_orders(shares, before) and is_fair_change(before, shares)

    proposal = rescue.propose(plan, requests, at) else continue
    changed = with_portions(before, proposal.planned, shares[at % shares.size].cause)
    orders = to_plan(changed, changed.size)
    plan = schedule.plan_all(situation, orders, proposal.work) catch TooLate(_) { continue }

    shares = changed
    requests = requests_of(shares)
  }

  // What's lacking for one more portion may now be something else.
  for at, edit share in shares {
    if share.planned == before[at].planned { continue }
    one = Order { ..share.order, portions: 1 }
    if bottleneck(Situation { ..situation, tubs: plan.tubs }, [one]) is some(name) {
      share.cut(share.planned, name)
    }
  }

  plan
}

// Returns a request for each share's booked portions, and then one for the rest of each.
fn requests_of(shares: [Share]) -> List<Request> {
  var booked = List<Request>(), others = List<Request>()
  for share in shares {
    Share { order, planned, .. } = share
    lacking: Text? = if share.cause is some(:too_late(name)) { name } else { none }
    booked.push(Request {
      order: Order { ..order, portions: share.booked },
      planned: min(planned, share.booked),
      is_booked: true,
      lacking: if planned < share.booked { lacking } else { none },
    })

    others.push(Request {
      order: Order { ..order, portions: order.portions - share.booked },
      planned: max(planned - share.booked, 0),
      is_booked: false,
      lacking: if share.booked <= planned < order.portions { lacking } else { none },
    })
  }

  booked + others
}

// Gives the shares what's `planned` for their requests. Any that's newly short has this `cause`.
fn with_portions(before: [Share], planned: [Int], cause: Cause?) -> List<Share> {
  claim have_same_orders(result, before) and is_fair_change(before, result)

  var shares = List<Share>(), has_gained = false
  spec var gainer = 0
  for at, share in before {
    invariant if has_gained {
      0 <= gainer < at
        and before[gainer].planned < min(shares[gainer].planned, before[gainer].booked)
    }

    portions = planned[at] + planned[before.size + at]
    if not 0 <= portions <= share.order.portions { panic("no request gets more than it wants") }
    if portions < min(share.planned, share.booked) and not has_gained {
      panic("a booked portion only gives way to an earlier one")
    }

    if not has_gained and share.planned < min(portions, share.booked) {
      has_gained = true
      spec gainer = at
    }

    shares.push(share.replanned(portions, cause))
  }

  shares
}

type Rescue {
  situation: Situation,
  reach: Reach,
  components: Map<Size, Set<Text>> = Map(),  // What each request may compete for.
  effort_left: Int = effort_per_list,
}

fn Rescue.new(situation: Situation) -> Rescue { Rescue { situation, reach: Reach(situation) } }

// Tries to plan more of one request, at the cost of none but those after it. The `plan` serves what
// the requests have so far, and they have to be the same ones each time.
fn Rescue.propose(edit self, plan: Plan, requests: [Request], at: Size) -> Proposal? {
  request = requests[at]
  lacking = try request.lacking
  if @effort_left <= -overdraft or @reach.most_portions(request.order) <= F64(request.planned) {
    return none
  }

  // Most shortages are settled with little effort, so each may have several times its share.
  waiting = requests[at..].count(each => {
    each.lacking is not none and each.is_booked == request.is_booked
  })

  reserve = @effort_left - @effort_left / (waiting / 4).clamp(2, 50)

  // A small problem is far quicker to solve, so the closest rivals are tried first.
  rivals = @rivals(requests, at, lacking)
  var best: Proposal? = none, count = 8
  loop {
    effort_before = @effort_left
    group = (rivals.first_items(count) + [at]).sorted()
    if @replan(plan, requests, group, at, reserve) is some(found) {
      if found.planned > (best?.planned else []) { best = found }
    }

    can_afford_more = @effort_left - reserve > 2 * (effort_before - @effort_left)
    if count >= rivals.size or not can_afford_more { return best }
    count *= 4
  }
}

// Returns the planned requests that compete with this one: first for what it lacks, then for
// anything that those need, and so on. Of each kind, the closest in time come first.
fn Rescue.rivals(edit self, requests: [Request], at: Size, lacking: Text) -> List<Size> {
  @effort_left -= effort_per_item * requests.size
  var others = List<Size>()
  for other, request in requests {
    if other != at and request.planned == 0 { continue }
    if not @components.has(other) { @components[other] = @reach.scarce_components(request.order) }
    if other != at and not @components[other].is_empty() { others.push(other) }
  }

  others.sort_by(other => (requests[other].order.day - requests[at].order.day).abs())
  var contested = Set.of([lacking]), rivals = List<Size>()
  loop {
    known = contested.size
    joining = others.filter(other => @components[other].has_any(contested))
    others.retain(other => not @components[other].has_any(contested))
    rivals.extend(joining)
    for member in joining + [at] { contested.add_all(@components[member]) }
    if contested.size == known { return rivals }
  }
}

// Plans a group of requests afresh, from what the others leave. It stops at the `reserve` of
// effort.
fn Rescue.replan(
  edit self,
  plan: Plan,
  requests: [Request],
  group: [Size],
  at: Size,
  reserve: Int,
) -> Proposal? {
  members = group.map(member => requests[member])
  freed = members.map(member => Order { ..member.order, portions: member.planned })
  Released { work, spare } = release(edit @reach, @situation.tubs, plan, freed)
  var reach = Reach(Situation { ..@situation, tubs: spare })
  choices = Choices(edit reach, members.map(member => member.order))
  @effort_left -= effort_per_item * (plan.steps.size + 4 * choices.problem.size())
  allowance = max(@effort_left - reserve, effort_per_small_try)
  if choices.problem.effort_to_start() > allowance / 2 { return none }

  var search = Search { solver: Solver(choices.problem), unknowns: choices.portions, allowance }

  is_better = search.share_out(members, group.count(member => member < at))
  @effort_left -= search.solver.effort
  if not is_better { return none }

  var proposal = Proposal { planned: requests.map(request => request.planned), work }
  for position, member in group { proposal.planned[member] = search.portions[position] }
  choices.add_work(search.answer, edit proposal.work)
  proposal
}

// `answer` is a way to serve the `portions` of each request.
type Search {
  solver: Solver,
  unknowns: List<Size>,
  allowance: Int,
  portions: List<Int> = [],
  answer: List<Int> = [],
  has_given_up: Bool = false,
}

// Gives the request `at` all that the earlier ones leave, and then each later one as much as is
// left of what it had. Returns false if that's no better than before.
fn Search.share_out(edit self, requests: [Request], at: Size) -> Bool {
  had = requests.map(request => request.planned)
  @portions = had[..=at] + List.filled(had.size - at - 1, 0)
  @raise(at, requests[at].order.portions)
  if @portions[at] == had[at] { return false }

  if not @fits(@portions[..=at] + had[at + 1..], :any) {
    for later in at + 1..had.size {
      @has_given_up = false
      @raise(later, had[later])

      // A booked portion is only taken away if it's known to be in the way.
      if @has_given_up and requests[later].is_booked and @portions[later] < had[later] {
        return false
      }
    }
  }

  _ = @fits(@portions, :cheapest)
  true
}

// The answer is usually no more portions or all of them, so those are tried before bisecting.
fn Search.raise(edit self, at: Size, most: Int) {
  var too_many = most + 1, tries = 0
  while @portions[at] + 1 < too_many {
    var portions = copy @portions
    portions[at] = match tries {
      0 => @portions[at] + 1
      1 => most
      else => (@portions[at] + too_many) / 2
    }

    if not @fits(portions, :any) { too_many = portions[at] }
    tries += 1
  }
}

// Keeps the portions, if a way to serve them is found.
fn Search.fits(edit self, portions: [Int], goal: Goal) -> Bool {
  for at, unknown in @unknowns { @solver.fix(unknown, portions[at]) }
  outcome = @solver.solve(goal, (@allowance - @solver.effort) / 2)
  if not outcome.is_complete { @has_given_up = true }
  @answer = outcome.values else return false
  @portions = portions
  true
}
