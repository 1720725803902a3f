// Fits new layers and houses around the jobs that are already booked.
import ./clashes { is_clear, shuts_out }
import ./hours { Booking, Hour, Labor, Slot, slots_before }
import ./job { Job, Part, latest_job }
import ./layers { Layer }
import ./materials { Material, Zone }
import ./offers { earliest_clear, slots_searched }
import ./plan { House, Plan, is_recorded_from, is_repair_of }

const inspection_labor = 2
const repair_labor = 2

// From the deepest layer outward.
table usual_layers(zone: Zone) -> List<Material> {
  :attic => [:air_sealing, :baffles, :loose_fill]
  :wall  => [:air_sealing, :cellulose, :wallboard, :compound]
  :crawl => [:membrane, :foam, :fire_coat]
}

table usually_inspected(zone: Zone) -> Material {
  :attic => :air_sealing
  :wall  => :cellulose
  :crawl => :foam
}

// Each layer that was there keeps its place and its jobs, under the same waits and in the same
// view.
spec fn keeps_booked_work(before: Plan, after: Plan) -> Bool {
  after.first_week == before.first_week
    and identical(after.waits, before.waits)
    and after.layers.size >= before.layers.size
    and every i, was in before.layers { after.layers[i] == was }
}

// If any slot in the 12 weeks is clear, this booking is clear and is no later.
spec fn is_earliest(plan: Plan, at: Size, part: Part, booking: Booking, from: Slot) -> Bool {
  require at < plan.layers.size

  booking.start >= from and every start: Slot {
    if from <= start < from + 12 * 40
        and is_clear(plan, at, part, Booking { start, labor: booking.labor }) {
      booking.start <= start and is_clear(plan, at, part, booking)
    }
  }
}

pub fn add_usual_house(edit plan: Plan, name: Str, from: Slot) {
  claim keeps_booked_work(old plan, plan)
  claim plan.houses.last() is some(added)
    and plan.houses == old plan.houses + [House { id: added.id, name }]

  // The new work is all in the new house, and none of it is in the past.
  claim every i, layer in plan.layers {
    if i >= old plan.layers.size {
      layer.house == plan.houses.last()?.id
        and layer.work.start >= from
        and (layer.inspection?.start else from) >= from
    }
  }

  house = plan.add_house(name)
  for zone in Zone.all {
    for material in usual_layers(zone) {
      id = add_layer(edit plan, house, zone, material, from) else panic("the house was just added")
      if material == usually_inspected(zone) {
        require_inspection(edit plan, id, from) catch _ { panic("a new house has no records") }
      }
    }
  }
}

// Returns the layer's id, or none if the house has been removed, as by another tab.
pub fn add_layer(
  edit plan: Plan,
  house: Int,
  zone: Zone,
  material: Material,
  from: Slot,
) -> ignorable Int? {
  spec at = old plan.layers.size
  claim keeps_booked_work(old plan, plan) and identical(plan.houses, old plan.houses)
  claim (result is not none) == any other in plan.houses { other.id == house }
  claim if result is some(id) {
    plan.layers.size == at + 1
      and plan.layers[at]
        == Layer { id, house, zone, material, crew: material.crew, work: plan.layers[at].work }
      and plan.layers[at].work.labor == material.labor
      and is_earliest(plan, at, :work, plan.layers[at].work, from)
  } else {
    identical(plan, old plan)
  }

  if not plan.has_house(house) { return none }
  id = plan.add_layer(house, zone, material, Booking { start: from, labor: material.labor })
  place(edit plan, plan.layers.size - 1, :work, material.labor, from)
  id
}

// An inspection that's already booked, as by another tab, stays where it is.
pub fn require_inspection(edit plan: Plan, layer_id: Int, from: Slot) {
  claim fails == any at, was in old plan.layers {
    was.id == layer_id and was.inspection is none and is_recorded_from(old plan, at + 1, was)
  }

  claim identical(plan.houses, old plan.houses) and identical(plan.waits, old plan.waits)
  claim plan.first_week == old plan.first_week and plan.layers.size == old plan.layers.size
  claim every at, was in old plan.layers {
    if succeeds and was.id == layer_id and was.inspection is none {
      plan.layers[at].inspection is some(visit)
        and plan.layers[at] == Layer { ..was, inspection: visit }
        and is_earliest(old plan, at, :inspection, visit, from)
    } else {
      plan.layers[at] == was
    }
  }

  at = plan.position_of(layer_id) else return
  if plan.layers[at].inspection is not none { return }
  plan.set_inspection(layer_id, best_slot(plan, at, :inspection, inspection_labor, from))
}

// Marks an inspection Failed, and books a repair and then a new visit.
pub fn record_failure(edit plan: Plan, job: Job, reached: Hour, from: Slot) {
  require job.part == :inspection
  claim fails == ((old plan).why_not_record(job, reached) is not none)
  claim identical(plan.houses, old plan.houses) and identical(plan.waits, old plan.waits)
  claim plan.first_week == old plan.first_week and plan.layers.size == old plan.layers.size
  claim every at, was in old plan.layers {
    layer = plan.layers[at]
    if succeeds and job == latest_job(was, :inspection) and was.inspection is not none {
      is_repair_of(was, layer)
        and layer.work.labor == 2
        and is_earliest(plan, at, :work, layer.work, from)
        and layer.inspection is some(visit)
        and visit.labor == 2
        and is_earliest(plan, at, :inspection, visit, from)
    } else {
      layer == was
    }
  }

  at = plan.position_of(job.layer) else return
  failed = plan.booking(job) else return

  // Until the repair has its slot, the new visit waits in the past, where it's in nobody's way.
  plan.fail_inspection(job, reached, Booking { start: from, labor: repair_labor }, failed)
  place(edit plan, at, :work, repair_labor, from)
  spec repaired = plan
  place(edit plan, at, :inspection, inspection_labor, from)
  proof stays_earliest(repaired, plan, at, :work, plan.layers[at].work, from)
}

// Gives a new job, which has a booking only to hold its place, its best slot.
fn place(edit plan: Plan, at: Size, part: Part, labor: Labor, from: Slot) {
  require at < plan.layers.size

  spec was = old plan.layers[at]
  claim differs_only_in_when(old plan, plan, at)
  claim match part {
    :work => plan.layers[at].inspection == was.inspection
      and plan.layers[at].work.labor == labor
      and is_earliest(plan, at, part, plan.layers[at].work, from)
    :inspection => plan.layers[at].work == was.work
      and if was.inspection is not none {
        plan.layers[at].inspection is some(visit)
          and visit.labor == labor
          and is_earliest(plan, at, part, visit, from)
      }
  }

  spec before = plan
  booking = best_slot(plan, at, part, labor, from)
  plan.rebook(latest_job(plan.layers[at], part), booking) catch _ {
    panic("a new job has no record")
  }

  proof stays_earliest(before, plan, at, part, booking, from)
}

// The plans are the same, but for when one layer's last round is booked.
spec fn differs_only_in_when(before: Plan, after: Plan, at: Size) -> Bool {
  identical(after.houses, before.houses)
    and identical(after.waits, before.waits)
    and after.first_week == before.first_week
    and after.layers.size == before.layers.size
    and every i, was in before.layers {
      layer = after.layers[i]
      layer
        == if i == at {
          Layer { ..was, work: layer.work, inspection: layer.inspection }
        } else {
          was
        }
    }
}

// Which slots are clear for a job doesn't depend on where it's booked, nor for work on its visit.
proof fn stays_earliest(
  before: Plan,
  after: Plan,
  at: Size,
  part: Part,
  booking: Booking,
  from: Slot,
) {
  require at < before.layers.size and differs_only_in_when(before, after, at)
  require part == :work or after.layers[at].work == before.layers[at].work
  claim if is_earliest(before, at, part, booking, from) {
    is_earliest(after, at, part, booking, from)
  }

  prove every other: Booking {
    is_clear(after, at, part, other) == is_clear(before, at, part, other)
  }
}

// If no slot is clear, the next best is one that only needs the residents to agree, and shuts
// no other job out. Failing that, the job goes after the rest of its lane.
fn best_slot(plan: Plan, at: Size, part: Part, labor: Labor, from: Slot) -> Booking {
  require at < plan.layers.size
  claim result.labor == labor and is_earliest(plan, at, part, result, from)

  if earliest_clear(plan, at, part, labor, from) is some(clear) { return clear }
  for start in from..from + slots_searched {
    booking = Booking { start, labor }
    if clashes.find(plan, at, part, booking) == [:residents_home]
        and not shuts_out_any(plan, plan.layers[at], booking) {
      return booking
    }
  }

  lane = plan.lane(plan.layers[at].house, plan.layers[at].zone)
  all_dry = lane.map(layer => slots_before(layer.dry_at(plan.waits))).max() else from
  Booking { start: max(from, all_dry), labor }
}

fn shuts_out_any(plan: Plan, closer: Layer, work: Booking) -> Bool {
  plan.layers.any(layer => {
    if shuts_out(closer, work, plan.waits, layer, :work, layer.work) { return true }
    layer.inspection is some(visit)
      and shuts_out(closer, work, plan.waits, layer, :inspection, visit)
  })
}
