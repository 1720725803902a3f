// Recording what really happened.
import widgets/toasts
import ./desk
import ./edits
import ./questions
import ./rules/confirming { confirm_as_planned }
import ./rules/hours { slots_before }
import ./rules/job { Job, Record }
import ./rules/new_work
import ./rules/review { Reviewed }
import ./store
import ./wall_clock
import ./words

pub action mark(job: Job, record: Record) {
  skip if running

  if verdict_on(job) is some(verdict) and verdict.has_clash() {
    is_sure = await questions.ask(
      "Mark the {words.title(verdict).lower_ascii()} {record.label}, though it clashes?",
      detail: verdict.clashes.map(clash => words.explain(desk.shown, verdict, clash)).join(" "),
      accept: "Record it",
    )
    if not is_sure { return }
  }

  if record == :failed { return record_failure(job) }
  reached = wall_clock.read_afresh().reached
  edits.make(plan => plan.confirm(job, reached))
}

fn record_failure(job: Job) {
  time = wall_clock.read_afresh()
  (reached, from) = (time.reached, slots_before(time.next_hour))
  edits.make(plan => new_work.record_failure(edit plan, job, reached, from))

  // They may be in other weeks, and their cards behind a dialog.
  repair = verdict_on(Job { ..job, part: :work, round: job.round + 1 }) else return
  visit = verdict_on(Job { ..job, round: job.round + 1 }) else return
  kind: toasts.Kind = if repair.has_clash() or visit.has_clash() { :warning } else { :info }
  toasts.show(words.newly_booked(repair, visit), kind: kind, duration: 10s)
}

fn verdict_on(job: Job) -> Reviewed? { desk.jobs.first_where(it => it.job == job) }

pub fn take_back(job: Job) { edits.make(plan => plan.take_back(job), subject: job) }

pub action all_went_as_planned() {
  skip if running

  asked_at = wall_clock.read_afresh().reached
  var trial = copy store.saved
  count = confirm_as_planned(edit trial, asked_at)
  is_sure = await questions.ask(
    "Did it all go as planned?",
    detail: "{count.with_noun("job", "jobs")} will be marked Finished or Passed. Any that clash or are at risk stay in the list, with all that rests on them.",
    accept: "Record them",
  )
  if not is_sure { return }

  // A job that ends while she's being asked isn't among those that she has vouched for.
  reached = min(asked_at, wall_clock.read_afresh().reached)
  edits.make(plan => { confirm_as_planned(edit plan, reached) })
}
