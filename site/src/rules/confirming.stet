// The jobs that are waiting for a record, and recording at one go those that went as planned.
import ./hours { Hour }
import ./job { Part, is_due, latest_job, record_of }
import ./layers { Layer }
import ./plan { Plan }
import ./review { Reviewed, review }
import ./standing { standing_of }

// Oldest first.
pub fn due_jobs(jobs: [Reviewed], reached: Hour) -> List<Reviewed> {
  claim is_permutation(
    result,
    jobs.filter(it => it.record() is none and it.booking.ends() <= reached),
  )
  claim every i in 1..result.size { result[i - 1].booking.start <= result[i].booking.start }

  jobs.filter(it => is_due(it.booking, it.record(), reached)).sorted_by(it => it.booking.start)
}

spec fn is_same_but_for_records(was: Layer, layer: Layer) -> Bool {
  layer == Layer { ..was, is_finished: layer.is_finished, has_passed: layer.has_passed }
}

// Marks each job that reads "Unconfirmed" and may by then be recorded, and returns how many did.
pub fn confirm_as_planned(edit plan: Plan, reached: Hour) -> ignorable Int {
  claim identical(plan.houses, old plan.houses) and identical(plan.waits, old plan.waits)
  claim plan.first_week == old plan.first_week and plan.layers.size == old plan.layers.size
  claim every at, was in old plan.layers { is_same_but_for_records(was, plan.layers[at]) }

  // The harm: no job is recorded unasked if it clashes, is at risk or hasn't ended.
  claim every at, was in old plan.layers {
    every part: Part {
      if record_of(plan.layers[at], part, was.last_round())
          != record_of(was, part, was.last_round()) {
        any job in unconfirmed(old plan, reached) { job.job == latest_job(was, part) }
      }
    }
  }

  // Recording a job with no clash changes no other's verdict, so one look at them is enough.
  var count = 0
  jobs = unconfirmed(plan, reached)
  for job in jobs {
    plan.confirm(job.job, reached) catch _ { continue }
    count += 1
  }

  count
}

fn unconfirmed(plan: Plan, reached: Hour) -> List<Reviewed> {
  claim every job in result {
    review(plan).has(job) and standing_of(plan, job, reached) == :unconfirmed
  }

  due_jobs(review(plan), reached).filter(job => standing_of(plan, job, reached) == :unconfirmed)
}
