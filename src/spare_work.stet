// A redone draft may share out the tubs differently, so that one lasts longer than was learned, and
// a later batch or thaw isn't needed after all.
import ./book { Book }
import ./job { Job, carries_out, carry_out, has_job_on, serve_the_same, to_serve }
import ./lessons { InheritedDates }
import ./plan { Plan }
import ./shelf { Lack }
import ./tub { Tub }
import ./units { Day }

// Drops each batch and thaw that the `plan` for these jobs can do without.
pub fn without_spare_work(book: Book, tubs: [Tub], jobs: [Job], take plan: Plan) -> Plan {
  proved require plan.is_for(book, tubs) and carries_out(plan, jobs)
  claim if succeeds { result.is_for(book, tubs) }
  claim if succeeds {
    every day: Day {
      every dessert: Text { result.served(day, dessert) == to_serve(jobs, day, dessert) }
    }
  }

  claim if succeeds {
    every step in result.steps { has_job_on(jobs, step.day) }
  }

  for at, step in reverse plan.steps {
    spare = match step.task {
      :thaw(thawed) => if plan.tubs[thawed].grams == plan.filled[thawed] { 1 } else { 0 }
      :make(made, _) => plan.tubs[made].grams.units / book.recipes[plan.tubs[made].name].batch.units
      :serve(_, _) => 0
    }

    if spare == 0 { continue }

    // Doing less can free an older tub, and a mix that inherits its date may then expire too soon.
    for candidate in [copy jobs, holding_dates(book, copy jobs, plan)] {
      // Batches go one at a time, unless there are so many that the stack would overflow.
      fewer = with_less(candidate, at, 1 + spare / 100)
      var unused: InheritedDates = Map()
      smaller = carry_out(book, tubs, fewer, edit unused) catch Lack(_) { continue }
      return without_spare_work(book, tubs, fewer, smaller)
    }
  }

  plan
}

// Takes batches off the job at this position, or drops the job if that's all there is to it.
fn with_less(take jobs: List<Job>, at: Size, batches: Int) -> List<Job> {
  proved require at < jobs.size and jobs[at] is not :serve(_)
  claim serve_the_same(result, old jobs)
  claim every job in result { has_job_on(old jobs, job.day()) }

  if edit jobs[at] is :make(mix) and mix.batches > batches {
    mix.batches -= batches
  } else {
    _ = jobs.remove(at)
  }

  jobs
}

// Has each mix that inherits dates pass over any tub that would give it less life than in `plan`.
fn holding_dates(book: Book, take jobs: List<Job>, plan: Plan) -> List<Job> {
  claim serve_the_same(result, old jobs)
  claim result.size == (old jobs).size
    and every at, job in old jobs { (job is :serve(_)) == (result[at] is :serve(_)) }
  claim every at, job in old jobs { result[at].day() == job.day() }

  for at, step in plan.steps {
    :make(made, _) = step.task else continue
    if edit jobs[at] is :make(mix) and book.recipes[mix.name].inherits_dates {
      mix.span.through = plan.tubs[made].use_by
    }
  }

  jobs
}
