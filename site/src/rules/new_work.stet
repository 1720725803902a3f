// Fits new layers and houses around the jobs that are already booked.
import ./clashes
import ./hours { Booking, Labor, Slot, slots_before }
import ./materials { Material, Zone }
import ./offers { earliest_clear, slots_searched }
import ./plan { Job, Part, Plan }

const inspection_labor = 2

// From the deepest layer outward.
table usual_layers(zone: Zone) -> List<Material> {
  :attic => [:air_sealing, :baffles, :loose_fill]
  :wall  => [:air_sealing, :cellulose, :wallboard, :compound]
  :crawl => [:membrane, :foam, :fire_coat]
}

table usually_inspected(zone: Zone) -> Material {
  :attic => :air_sealing
  :wall  => :cellulose
  :crawl => :foam
}

pub fn add_usual_house(edit plan: Plan, name: Str, from: Slot) {
  house = plan.add_house(name)
  for zone in Zone.all {
    for material in usual_layers(zone) {
      id = add_layer(edit plan, house, zone, material, from)
      if material == usually_inspected(zone) { require_inspection(edit plan, id, from) }
    }
  }
}

pub fn add_layer(
  edit plan: Plan,
  house: Int,
  zone: Zone,
  material: Material,
  from: Slot,
) -> ignorable Int {
  id = plan.add_layer(house, zone, material, Booking { start: from, labor: material.labor })
  work = best_slot(plan, plan.layers.size - 1, :work, material.labor, from)
  plan.rebook(Job { layer: id, part: :work }, work)
  id
}

pub fn require_inspection(edit plan: Plan, layer_id: Int, from: Slot) {
  at = plan.position_of(layer_id) else return
  plan.set_inspection(layer_id, best_slot(plan, at, :inspection, inspection_labor, from))
}

// If no slot is clear, the next best is one that only needs the residents to agree. Failing that,
// the job goes after the rest of its lane.
fn best_slot(plan: Plan, at: Size, part: Part, labor: Labor, from: Slot) -> Booking {
  if earliest_clear(plan, at, part, labor, from) is some(clear) { return clear }
  for start in from..from + slots_searched {
    booking = Booking { start, labor }
    if clashes.find(plan, at, part, booking) == [:residents_home] { return booking }
  }

  lane = plan.lane(plan.layers[at].house, plan.layers[at].zone)
  Booking {
    start: lane.map(layer => slots_before(layer.dry_at(plan.waits))).max() else from,
    labor,
  }
}
