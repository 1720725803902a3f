// Finds the earliest clear slot for a job. An offer changes nothing until it's taken.
import ./clashes { is_clear }
import ./hours { Booking, Hour, Labor, Slot, slots_before, slots_per_week }
import ./plan { Part, Plan }
import ./review { Reviewed, newly_clashing }

pub const weeks_searched = 12
pub const slots_searched = weeks_searched * slots_per_week

// Nothing is offered in the past, or before the two weeks that are being planned.
pub fn first_open_slot(plan: Plan, now: Hour) -> Slot {
  claim result >= slots_before(now) and result >= plan.first_week * slots_per_week
  claim hours.hour_of(result) >= now

  max(plan.first_week * slots_per_week, slots_before(now))
}

pub fn earliest_clear(plan: Plan, at: Size, part: Part, labor: Labor, from: Slot) -> Booking? {
  require at < plan.layers.size
  claim if result is some(found) {
    found.start >= from and found.labor == labor and is_clear(plan, at, part, found)
  }

  // No clear slot is passed over.
  spec limit = if result is some(found) { found.start } else { from + slots_searched }
  claim every start: Slot {
    if from <= start < limit { not is_clear(plan, at, part, Booking { start, labor }) }
  }

  for start in from..from + slots_searched {
    booking = Booking { start, labor }
    if clashes.find(plan, at, part, booking).is_empty() { return booking }
  }

  none
}

// `upsets` has the jobs that would gain a clash if the offer was taken.
pub data Offer { booking: Booking, upsets: List<Reviewed> }

pub fn offer_for(plan: Plan, reviewed: Reviewed, from: Slot) -> Offer? {
  booking = try earliest_clear(plan, reviewed.at, reviewed.job.part, reviewed.booking.labor, from)
  var after = copy plan
  after.rebook(reviewed.job, booking)
  Offer { booking, upsets: newly_clashing(plan, after) }
}
