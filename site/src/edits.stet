// Changes the plan, and says which other jobs and which residents each change has upset.
import widgets/toasts
import ./desk
import ./rules/hours { Booking }
import ./rules/job { Job }
import ./rules/offers { Offer, offer_for }
import ./rules/plan { Plan }
import ./rules/refusal { Refusal }
import ./rules/residents { newly_caught }
import ./rules/review { Reviewed, newly_clashing }
import ./store
import ./wall_clock
import ./words

// `subject` is the job that's being changed, whose own card will say if it clashes.
pub fn make(change: fn(edit Plan) fails Refusal, subject: Job? = none) {
  before = copy store.saved
  store.change(change) catch refusal { return refuse(refusal) }
  upset = newly_clashing(before, store.saved).filter(it => it.job != subject)
  if not upset.is_empty() {
    toasts.show("That made a clash for the {words.jobs(store.saved, upset)}.", kind: :warning)
  }

  reached = wall_clock.read_afresh().reached
  houses = newly_caught(before, store.saved, reached).map(house => house.name)
  if not houses.is_empty() {
    toasts.show(
      "That leaves the residents of {words.list(houses)} at home in a closed house.",
      kind: :warning,
    )
  }
}

// Each notice takes the place of the last, or an arrow key that's held down would pile them up.
pub action refuse(refusal: Refusal) {
  restart if running

  _ = await toasts.show_with_button(words.why_refused(store.saved, refusal), "OK", kind: :error)
}

pub fn rebook(job: Job, booking: Booking) {
  make(plan => plan.rebook(job, booking), subject: job)
  desk.select(job)
}

// Unlike a move that she makes herself, an offer may not go to the past. So it's worked out again
// by the real time, and only taken if it's still the one that she has `seen`.
pub fn take_offer(job: Reviewed, seen: Booking) {
  from = desk.offers_from(job, wall_clock.read_afresh())
  if offer_for(desk.shown, job, from) is some(offer) and offer.booking == seen {
    return book_offer(job.job, offer)
  }

  toasts.show("That offer was out of date, so nothing has moved.", kind: :warning)
}

// This has a name so that app.stet can claim when it's called.
fn book_offer(job: Job, offer: Offer) { rebook(job, offer.booking) }
