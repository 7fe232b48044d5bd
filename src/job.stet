// A job is a piece of work that has a day, but no tubs to draw on until it's carried out in a Plan.
import ./book { Book }
import ./bookings { Order }
import ./lessons { InheritedDates }
import ./plan { Plan }
import ./span { Span }
import ./tub { Tub }
import ./units { Day }

// `counted_on` is the last day on which the draft expects to be able to use the new tub.
pub data Mix { name: Text, batches: Int, span: Span, counted_on: Day }

pub type Job = thaw(at: Size, day: Day) | make(Mix) | serve(Order)

// Each day's thaws come first, then its mixes, and then its service.
pub fn Job.time(self) -> (Day, Int) {
  match self {
    :thaw(_, day) => (day, 0)
    :make(mix) => (mix.span.day, 1)
    :serve(order) => (order.day, 2)
  }
}

pub spec fn to_serve(jobs: [Job], day: Day, dessert: Text) -> Int {
  jobs.sum(job => if job is :serve(order) { order.portions_of(day, dessert) } else { 0 })
}

pub spec fn serve_the_same(jobs: [Job], others: [Job]) -> Bool {
  every day: Day {
    every dessert: Text {
      to_serve(jobs, day, dessert) == to_serve(others, day, dessert)
    }
  }
}

pub spec fn Job.day(self) -> Day {
  match self {
    :thaw(_, day) => day
    :make(mix) => mix.span.day
    :serve(order) => order.day
  }
}

pub spec fn has_job_on(jobs: [Job], day: Day) -> Bool {
  any job in jobs { job.day() == day }
}

// The plan has a step for each of the jobs, on its day, and serves what they do.
pub spec fn carries_out(plan: Plan, jobs: [Job]) -> Bool {
  plan.steps.size == jobs.size
    and (every at, job in jobs { (job is :serve(_)) == (plan.steps[at].task is :serve(_, _)) })
    and (every at, job in jobs { plan.steps[at].day == job.day() })
    and every day: Day {
      every dessert: Text { plan.served(day, dessert) == to_serve(jobs, day, dessert) }
    }
}

// Notes in `dates` each mix that inherits an earlier date than was counted on, even if it then
// fails.
pub fn carry_out(book: Book, tubs: [Tub], jobs: [Job], edit dates: InheritedDates) -> Plan {
  claim if succeeds { result.is_for(book, tubs) and carries_out(result, jobs) }

  var plan = Plan(book, tubs)
  for done, job in jobs {
    invariant plan.is_for(book, tubs) and carries_out(plan, jobs[..done])

    match job {
      :thaw(at, day) => plan.thaw(at, day)
      :serve(order) => plan.serve(book, book.desserts[order.dessert], order.portions, order.day)
      :make(mix) => {
        plan.make(book, book.recipes[mix.name], mix.batches, mix.span)
        use_by = plan.tubs[plan.tubs.size - 1].use_by
        if use_by < mix.counted_on { dates[(mix.name, mix.span)] = use_by }
      }
    }
  }

  plan
}
