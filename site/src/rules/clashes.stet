// What's wrong with a job. Each function takes the position of the job's layer in the plan, and a
// booking to judge, which is either the job's own or one that it might be moved to. The job is one
// of the layer's last round, since those of the others are all recorded.
import ./hours { Booking, Hour }
import ./job { Part }
import ./layers { Layer, Stage, is_fit_to_cover }
import ./materials { Waits }
import ./plan { Plan }

// A clash names the other layer by its position in the plan, and then the other job's round.
pub type Clash =
  | buries(Size, Stage)
  | too_soon_to_inspect
  | crew_taken(Size, Size)
  | blower_taken(Size, Size)
  | inspector_taken(Size, Size)
  | residents_home
  | house_closed(Size, Size)
  | before_failure

spec fn are_apart(a: Booking, b: Booking) -> Bool {
  a.start + a.labor <= b.start or b.start + b.labor <= a.start
}

pub spec fn lies_beneath(plan: Plan, lower: Int, upper: Int) -> Bool {
  0 <= lower < upper < plan.layers.size
    and plan.layers[lower].house == plan.layers[upper].house
    and plan.layers[lower].zone == plan.layers[upper].zone
}

spec fn is_all_beneath_fit(plan: Plan, at: Size, booking: Booking) -> Bool {
  every i, other in plan.layers {
    if lies_beneath(plan, i, at) { is_fit_to_cover(other, plan.waits, booking.begins()) }
  }
}

// The layer at `other` has this round, and it isn't the one that's being judged.
spec fn is_other_round(plan: Plan, at: Size, other: Size, round: Size) -> Bool {
  other < plan.layers.size
    and round <= plan.layers[other].last_round()
    and (other != at or round < plan.layers[other].last_round())
}

spec fn has_crew_and_machine(plan: Plan, at: Size, booking: Booking) -> Bool {
  require at < plan.layers.size

  layer = plan.layers[at]
  every i, other in plan.layers {
    both_blow = layer.material.needs_blower() and other.material.needs_blower()
    every round in 0..=other.last_round() {
      if is_other_round(plan, at, i, round) and (other.crew_in(round) == layer.crew or both_blow) {
        are_apart(booking, other.work_in(round))
      }
    }
  }
}

spec fn is_house_empty(plan: Plan, layer: Layer, booking: Booking) -> Bool {
  reentry = plan.waits.after(layer.material).reentry else return true
  house = plan.house(layer.house) else return false
  every hour in booking.begins()..booking.ends() + reentry { house.is_empty_at(hour) }
}

spec fn is_house_open(plan: Plan, at: Size, part: Part, booking: Booking) -> Bool {
  require at < plan.layers.size

  every other in plan.layers {
    every round in 0..=other.last_round() {
      not shuts_out(other, other.work_in(round), plan.waits, plan.layers[at], part, booking)
    }
  }
}

spec fn is_inspection_clear(plan: Plan, at: Size, booking: Booking) -> Bool {
  require at < plan.layers.size

  layer = plan.layers[at]
  has_inspector = every i, other in plan.layers {
    every round in 0..=other.last_round() {
      if is_other_round(plan, at, i, round) and other.visit_in(round) is some(visit) {
        are_apart(booking, visit)
      }
    }
  }

  has_inspector and booking.begins() - layer.work.ends() >= plan.waits.after(layer.material).drying
}

pub spec fn is_clear(plan: Plan, at: Size, part: Part, booking: Booking) -> Bool {
  require at < plan.layers.size

  if plan.layers[at].fails_after(booking.begins()) { return false }
  is_house_open(plan, at, part, booking) and match part {
    :work => is_all_beneath_fit(plan, at, booking)
      and has_crew_and_machine(plan, at, booking)
      and is_house_empty(plan, plan.layers[at], booking)
    :inspection => is_inspection_clear(plan, at, booking)
  }
}

// Whether all that a clash says is so, including which layer it names.
pub spec fn is_real(plan: Plan, at: Size, part: Part, booking: Booking, clash: Clash) -> Bool {
  require at < plan.layers.size

  layer = plan.layers[at]
  match clash {
    :buries(i, stage) => part == :work
      and lies_beneath(plan, i, at)
      and not is_fit_to_cover(plan.layers[i], plan.waits, booking.begins())
      and stage == plan.layers[i].stage_at(plan.waits, booking.begins())
    :crew_taken(i, round) => part == :work
      and meets_other_work(plan, at, booking, i, round)
      and plan.layers[i].crew_in(round) == layer.crew
    :blower_taken(i, round) => part == :work
      and meets_other_work(plan, at, booking, i, round)
      and plan.layers[i].material.needs_blower()
      and layer.material.needs_blower()
    :residents_home => part == :work and not is_house_empty(plan, layer, booking)
    :house_closed(i, round) => i < plan.layers.size
      and round <= plan.layers[i].last_round()
      and shuts_out(plan.layers[i], plan.layers[i].work_in(round), plan.waits, layer, part, booking)
    :before_failure => layer.fails_after(booking.begins())
    :too_soon_to_inspect => part == :inspection
      and booking.begins() - layer.work.ends() < plan.waits.after(layer.material).drying
    :inspector_taken(i, round) => part == :inspection
      and is_other_round(plan, at, i, round)
      and plan.layers[i].visit_in(round) is some(visit)
      and not are_apart(booking, visit)
  }
}

spec fn meets_other_work(plan: Plan, at: Size, booking: Booking, other: Size, round: Size) -> Bool {
  is_other_round(plan, at, other, round)
    and not are_apart(booking, plan.layers[other].work_in(round))
}

pub fn find(plan: Plan, at: Size, part: Part, booking: Booking) -> List<Clash> {
  require at < plan.layers.size
  claim result.is_empty() == is_clear(plan, at, part, booking)

  // Each reason that's given is true, and each that's true is given.
  claim every clash in result { is_real(plan, at, part, booking, clash) }
  claim every clash: Clash {
    if is_real(plan, at, part, booking, clash) { result.has(clash) }
  }

  var found = match part {
    :work => work_clashes(plan, at, booking)
    :inspection => inspection_clashes(plan, at, booking)
  }

  if plan.layers[at].fails_after(booking.begins()) { found.push(:before_failure) }
  found + closures(plan, at, part, booking)
}

fn work_clashes(plan: Plan, at: Size, booking: Booking) -> List<Clash> {
  require at < plan.layers.size
  claim result.is_empty()
    == (is_all_beneath_fit(plan, at, booking)
      and has_crew_and_machine(plan, at, booking)
      and is_house_empty(plan, plan.layers[at], booking))
  claim every clash in result { is_real(plan, at, :work, booking, clash) }
  claim every clash: Clash {
    if is_real(plan, at, :work, booking, clash) {
      result.has(clash) or clash is :house_closed(_, _) | :before_failure
    }
  }

  var found = burials(plan, at, booking) + double_bookings(plan, at, booking)
  if are_residents_home(plan, plan.layers[at], booking) { found.push(:residents_home) }

  // Taking one kind of clash at a time keeps the proof short.
  prove every clash: Clash {
    if is_real(plan, at, :work, booking, clash) {
      found.has(clash) or clash is :house_closed(_, _) | :before_failure
    }
  } by {
    cases clash
  }

  found
}

// Whether some work on `closer` has the house closed in a working hour of this job on `layer`. Only
// more work with the same material may go on, since that crew is suited up.
pub fn shuts_out(
  closer: Layer,
  work: Booking,
  waits: Waits,
  layer: Layer,
  part: Part,
  booking: Booking,
) -> Bool {
  if closer.house != layer.house { return false }
  if part == :work and closer.material == layer.material { return false }
  closer.keeps_out(waits, work) is some(closed) and booking.works_during(closed)
}

fn closures(plan: Plan, at: Size, part: Part, booking: Booking) -> List<Clash> {
  require at < plan.layers.size
  claim result.is_empty() == is_house_open(plan, at, part, booking)
  claim every clash in result { is_real(plan, at, part, booking, clash) }
  claim every i, other in plan.layers {
    every round in 0..=other.last_round() {
      result.has(:house_closed(i, round))
        == is_real(plan, at, part, booking, :house_closed(i, round))
    }
  }

  layer = plan.layers[at]
  var found = List<Clash>()
  for i, other in plan.layers {
    if other.house != layer.house { continue }
    for round in 0..=other.last_round() {
      if shuts_out(other, other.work_in(round), plan.waits, layer, part, booking) {
        found.push(:house_closed(i, round))
      }
    }
  }

  found
}

pub fn would_bury(plan: Plan, at: Size, booking: Booking, lower: Size) -> Bool {
  require at < plan.layers.size
  claim result
    == (lies_beneath(plan, lower, at)
      and not is_fit_to_cover(plan.layers[lower], plan.waits, booking.begins()))

  lower < at
    and plan.layers[lower].shares_lane(plan.layers[at])
    and plan.layers[lower].stage_at(plan.waits, booking.begins()) != :done
}

fn burials(plan: Plan, at: Size, booking: Booking) -> List<Clash> {
  require at < plan.layers.size
  claim result.is_empty() == is_all_beneath_fit(plan, at, booking)
  claim every clash in result { is_real(plan, at, :work, booking, clash) }

  // The layers that are named are exactly those that would be buried.
  claim every i, other in plan.layers {
    stage = other.stage_at(plan.waits, booking.begins())
    result.has(:buries(i, stage)) == would_bury(plan, at, booking, i)
  }

  var found = List<Clash>()
  for i, other in plan.layers {
    if would_bury(plan, at, booking, i) {
      found.push(:buries(i, other.stage_at(plan.waits, booking.begins())))
    }
  }

  found
}

fn double_bookings(plan: Plan, at: Size, booking: Booking) -> List<Clash> {
  require at < plan.layers.size
  claim result.is_empty() == has_crew_and_machine(plan, at, booking)
  claim every clash in result { is_real(plan, at, :work, booking, clash) }
  claim every i, other in plan.layers {
    every round in 0..=other.last_round() {
      result.has(:crew_taken(i, round)) == is_real(plan, at, :work, booking, :crew_taken(i, round))
    }
  }

  claim every i, other in plan.layers {
    every round in 0..=other.last_round() {
      result.has(:blower_taken(i, round))
        == is_real(plan, at, :work, booking, :blower_taken(i, round))
    }
  }

  layer = plan.layers[at]
  var found = List<Clash>()
  for i, other in plan.layers {
    // This passes over most layers quickly, since an offer asks about hundreds of slots.
    if not other.has_failed() and booking.shared_with(other.work) is none { continue }
    for round in 0..=other.last_round() {
      is_itself = i == at and round == other.last_round()
      if is_itself or booking.shared_with(other.work_in(round)) is none { continue }
      if other.crew_in(round) == layer.crew { found.push(:crew_taken(i, round)) }
      if other.material.needs_blower() and layer.material.needs_blower() {
        found.push(:blower_taken(i, round))
      }
    }
  }

  found
}

fn are_residents_home(plan: Plan, layer: Layer, booking: Booking) -> Bool {
  claim result == not is_house_empty(plan, layer, booking)

  needed = layer.keeps_out(plan.waits, booking) else return false
  house = plan.house(layer.house) else return true
  for hour in needed.from..needed.to {
    if not house.is_empty_at(hour) { return true }
  }

  false
}

fn inspection_clashes(plan: Plan, at: Size, booking: Booking) -> List<Clash> {
  require at < plan.layers.size
  claim result.is_empty() == is_inspection_clear(plan, at, booking)
  claim every clash in result { is_real(plan, at, :inspection, booking, clash) }
  claim every i, other in plan.layers {
    every round in 0..=other.last_round() {
      result.has(:inspector_taken(i, round))
        == is_real(plan, at, :inspection, booking, :inspector_taken(i, round))
    }
  }

  claim every clash: Clash {
    if is_real(plan, at, :inspection, booking, clash) {
      result.has(clash) or clash is :house_closed(_, _) | :before_failure
    }
  }

  var found = List<Clash>()
  if booking.begins() < plan.layers[at].dry_at(plan.waits) { found.push(:too_soon_to_inspect) }
  for i, other in plan.layers {
    for round in 0..=other.last_round() {
      if i == at and round == other.last_round() { continue }
      if other.visit_in(round) is some(visit) and booking.shared_with(visit) is not none {
        found.push(:inspector_taken(i, round))
      }
    }
  }

  found
}

// The harm that the rules are there to prevent, stated for any hour at which a clear job's crew is
// at work.
pub proof fn a_clear_job_does_no_harm(plan: Plan, at: Size, other_at: Size, hour: Hour) {
  require at < plan.layers.size and other_at < plan.layers.size

  spec layer = plan.layers[at]
  spec other = plan.layers[other_at]

  require find(plan, at, :work, layer.work).is_empty() and layer.work.is_at_work(hour)

  // Nobody has to get back to a layer that's underneath, to work on it or to look at it.
  claim if lies_beneath(plan, other_at, at) {
    other.work.labor_done_by(hour) == other.work.labor and other.stage_at(plan.waits, hour) == :done
  }

  // Nobody is at home while a material that keeps people out is going in.
  claim if plan.waits.after(layer.material).reentry is not none {
    plan.house(layer.house) is some(house)
      and any span in house.away { span.from <= hour < span.to }
  }

  // No crew is in two places, and nor is the blowing machine.
  claim every round in 0..=other.last_round() {
    if (other_at != at or round < other.last_round()) and other.work_in(round).is_at_work(hour) {
      other.crew_in(round) != layer.crew
        and not (other.material.needs_blower() and layer.material.needs_blower())
    }
  }
}

// Nor does any booking with no clash, whether it's a job's own or an offer, put people in a house
// that the residents have to be out of, unless they're suited up for the material that closed it.
pub proof fn nobody_enters_a_closed_house(
  plan: Plan,
  at: Size,
  part: Part,
  booking: Booking,
  hour: Hour,
) {
  require at < plan.layers.size
  require find(plan, at, part, booking).is_empty() and booking.is_at_work(hour)
  claim every other in plan.layers {
    every round in 0..=other.last_round() {
      work = other.work_in(round)
      if other.house == plan.layers[at].house
          and plan.waits.after(other.material).reentry is some(reentry)
          and work.begins() <= hour < work.ends() + reentry {
        part == :work and other.material == plan.layers[at].material
      }
    }
  }
}
