// Recording what really happened.
import widgets/dialog
import ./desk
import ./edits
import ./rules/confirming { confirm_as_planned }
import ./rules/plan { Job, Record }
import ./rules/review { Reviewed }
import ./store
import ./words

pub action mark(job: Job, record: Record) {
  skip if running

  // If another tab changes the job while she's being asked, her yes was to something else.
  var accepted: Reviewed? = none
  while verdict_on(job) is some(verdict) and verdict.has_clash() and verdict != accepted {
    accepted = verdict
    is_sure = await dialog.confirm(
      "Mark the {words.title(verdict).lower_ascii()} {record.label}, though it clashes?",
      detail: verdict.clashes.map(clash => words.explain(desk.shown, verdict, clash)).join(" "),
      accept: "Record it",
    )
    if not is_sure { return }
  }

  reached = store.reached
  edits.make(plan => plan.confirm(job, reached))
}

fn verdict_on(job: Job) -> Reviewed? { desk.jobs.first_where(it => it.job == job) }

pub fn take_back(job: Job) { edits.make(plan => plan.take_back(job), subject: job) }

pub action all_went_as_planned() {
  skip if running

  // A job that ends while she's being asked isn't among those that she has vouched for.
  reached = store.reached
  var trial = copy store.saved
  count = confirm_as_planned(edit trial, reached)
  is_sure = await dialog.confirm(
    "Did it all go as planned?",
    detail: "{count.with_noun("job", "jobs")} will be marked Finished or Passed. Any that clash or are at risk stay in the list, with all that rests on them.",
    accept: "Record them",
  )
  if is_sure {
    edits.make(plan => { confirm_as_planned(edit plan, reached) })
  }
}
