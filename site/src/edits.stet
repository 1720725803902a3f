// Changes the plan, and says which other jobs and which residents each change has upset.
import widgets/toasts
import ./desk
import ./rules/hours { Booking }
import ./rules/job { Job }
import ./rules/offers { Offer }
import ./rules/plan { Plan }
import ./rules/refusal { Refusal }
import ./rules/residents { newly_caught }
import ./rules/review { newly_clashing }
import ./store
import ./words

// `subject` is the job that's being changed, whose own card will say if it clashes.
pub fn make(change: fn(edit Plan) fails Refusal, subject: Job? = none, is_repeat: Bool = false) {
  before = copy store.saved
  store.change(change, is_repeat: is_repeat) catch refusal { return refuse(refusal) }
  upset = newly_clashing(before, store.saved).filter(it => it.job != subject)
  if not upset.is_empty() {
    toasts.show("That made a clash for the {words.jobs(store.saved, upset)}.", kind: :warning)
  }

  houses = newly_caught(before, store.saved, store.check_clock().reached).map(house => house.name)
  if not houses.is_empty() {
    toasts.show(
      "That leaves the residents of {words.list(houses)} at home in a closed house.",
      kind: :warning,
    )
  }
}

// Each notice takes the place of the last, or an arrow key that's held down would pile them up.
pub action refuse(refusal: Refusal) {
  restart if running

  _ = await toasts.show_with_button(words.why_refused(store.saved, refusal), "OK", kind: :error)
}

pub fn rebook(job: Job, booking: Booking, is_repeat: Bool = false) {
  make(plan => plan.rebook(job, booking), subject: job, is_repeat: is_repeat)
  desk.select(job)
}

// Unlike a move that she makes herself, this may not be to the past.
pub fn take_offer(job: Job, offer: Offer) { rebook(job, offer.booking) }
