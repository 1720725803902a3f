// The changes that can be made from more than one place on the page.
import widgets/toasts
import ./desk
import ./rules/hours { Booking }
import ./rules/plan { Job, Plan }
import ./rules/review { newly_clashing }
import ./store
import ./words

// Makes a change, and says which jobs it has upset. The selected job has its own card to say so.
pub fn make(change: fn(edit Plan)) {
  before = copy store.saved
  store.change(change)
  upset = newly_clashing(before, store.saved).filter(it => it.job != desk.selected?.job)
  if not upset.is_empty() {
    toasts.show("Not moved, and now clashing: {words.jobs(store.saved, upset)}.", kind: :warning)
  }
}

pub fn rebook(job: Job, booking: Booking) {
  desk.select(job)
  make(plan => plan.rebook(job, booking))

  // The cursor follows the job to its new time.
  desk.select(job)
}
