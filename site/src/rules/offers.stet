// Finds the earliest clear slot for a job. An offer changes nothing until it's taken.
import ./clashes { is_clear }
import ./hours { Booking, Hour, Labor, Slot, slots_before, slots_per_week }
import ./job { Job, Part }
import ./plan { Plan }
import ./review { Reviewed, is_job_of, newly_clashing }

const weeks_searched = 12
pub const slots_searched = weeks_searched * slots_per_week

// No new work is booked in the past, or before the two weeks that are being planned.
pub fn first_open_slot(plan: Plan, next_hour: Hour) -> Slot {
  claim result >= slots_before(next_hour) and result >= plan.first_week * slots_per_week
  claim hours.hour_of(result) >= next_hour

  // The slot before it is ruled out by one of those.
  claim result == plan.first_week * slots_per_week or hours.hour_of(result - 1) < next_hour

  max(plan.first_week * slots_per_week, slots_before(next_hour))
}

// Where the search for a booked job's offer begins.
pub fn first_slot_to_offer(plan: Plan, booking: Booking, next_hour: Hour) -> Slot {
  claim hours.hour_of(result) >= next_hour
  claim result / 40 >= plan.first_week or result / 40 >= booking.start / 40

  // The harm: whichever weeks are shown, a job is never put off past a slot that's still to come,
  // in those weeks or from its own week on.
  claim every start: Slot {
    week = start / 40
    if start >= slots_before(next_hour)
        and (week >= plan.first_week or week >= booking.start / 40) {
      result <= start
    }
  }

  max(
    min(plan.first_week, booking.start / slots_per_week) * slots_per_week,
    slots_before(next_hour),
  )
}

pub fn earliest_clear(plan: Plan, at: Size, part: Part, labor: Labor, from: Slot) -> Booking? {
  require at < plan.layers.size
  claim if result is some(found) {
    found.start >= from and found.labor == labor and is_clear(plan, at, part, found)
  }

  // No clear slot is passed over.
  spec limit = if result is some(found) { found.start } else { from + slots_searched }
  claim every start: Slot {
    if from <= start < limit { not is_clear(plan, at, part, Booking { start, labor }) }
  }

  for start in from..from + slots_searched {
    booking = Booking { start, labor }
    if clashes.find(plan, at, part, booking).is_empty() { return booking }
  }

  none
}

// `upsets` has the jobs that would gain a clash if the offer was taken.
pub data Offer { booking: Booking, upsets: List<Reviewed> }

// Only the claims use this, since they can't edit a plan.
fn as_if_taken(take plan: Plan, job: Job, booking: Booking) -> Plan {
  plan.rebook(job, booking) catch _ {}
  plan
}

pub fn offer_for(plan: Plan, reviewed: Reviewed, from: Slot) -> Offer? {
  require reviewed.at < plan.layers.size and reviewed.record() is none

  spec part = reviewed.job.part
  spec labor = reviewed.booking.labor
  claim if result is some(offer) {
    offer.booking.start >= from
      and offer.booking.labor == labor
      and is_clear(plan, reviewed.at, part, offer.booking)
  }

  // No earlier slot is clear. If there's no offer, none is in 12 weeks of 40 hours.
  spec limit = if result is some(offer) { offer.booking.start } else { from + 12 * 40 }
  claim every start: Slot {
    if from <= start < limit {
      not is_clear(plan, reviewed.at, part, Booking { start, labor })
    }
  }

  claim if result is some(offer) {
    offer.upsets == newly_clashing(plan, as_if_taken(plan, reviewed.job, offer.booking))
  }

  // The harm: nobody takes an offer and finds that the job still clashes.
  claim if result is some(offer) and is_job_of(plan, reviewed) {
    taken = as_if_taken(plan, reviewed.job, offer.booking)
    taken.booking(reviewed.job) == offer.booking
      and is_clear(taken, reviewed.at, part, offer.booking)
  }

  booking = try earliest_clear(plan, reviewed.at, reviewed.job.part, reviewed.booking.labor, from)
  var after = copy plan
  after.rebook(reviewed.job, booking) catch _ { panic("a recorded job has no clash to mend") }
  Offer { booking, upsets: newly_clashing(plan, after) }
}
