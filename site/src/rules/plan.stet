// The plan, the rules that it always keeps, and its waits and weeks. Its other edits are in plan/.
//
// Only this module and those parts can write its fields, so their claims cover every way that a job
// could move. A verdict also rests on the waits, the absences and the layer orders, so each edit
// says all that it does, and that the rest is `identical`.
import json { Json }
import ./hours { Booking, Hour, Span, Week }
import ./job { Job, Part, Record, booking_of, latest_job, record_of }
import ./layers { Failure, Layer }
import ./materials { Crew, Material, Wait, Waits, Zone, usual_wait }
import ./postponement { Postponement, is_put_off, jobs_moved }
import ./refusal { Refusal }

part plan/house_edits, plan/job_edits, plan/layer_edits, plan/recording

// `away` has the hours for which the residents have agreed to be out.
pub data House { key id: Int, name: Text, away: List<Span> = [] }

pub fn House.is_empty_at(self, hour: Int) -> Bool {
  claim result == any span in @away { span.from <= hour < span.to }

  @away.any(span => span.has(hour))
}

// Of two layers in the same lane, the one that's earlier in `layers` lies beneath the other.
pub type Plan {
  pub readonly first_week: Week,
  pub readonly houses: List<House> = [],
  pub readonly layers: List<Layer> = [],
  pub readonly waits: Waits = Waits {},
  next_id: Int = 1,
}
  claim every house in @houses { house.id < @next_id }
  claim every layer in @layers { layer.id < @next_id }
  // allow(slow-guard): A plan has a handful of houses.
  claim every i, a in @houses {
    every j, b in @houses { i == j or a.id != b.id }
  }
  // allow(slow-guard): A house has about a dozen layers.
  claim every i, a in @layers {
    every j, b in @layers { i == j or a.id != b.id }
  }
  // A layer that has failed is always inspected again.
  claim every layer in @layers {
    if layer.has_failed() { layer.inspection is not none }
  }
  // Everything that a recorded job rests on is recorded.
  claim every layer in @layers {
    if layer.has_passed { layer.is_finished and layer.inspection is not none }
  }
  // allow(slow-guard): A house has about a dozen layers.
  claim every j, upper in @layers {
    every i, lower in @layers {
      if i < j and upper.has_record() and lower.shares_lane(upper) { lower.is_all_recorded() }
    }
  }
  // No change moves a recorded job, or gives it another crew or record.
  claim every pub method except [take_back, remove_house] {
    every was in old @layers {
      if was.has_record() {
        any layer in @layers { keeps_records(was, layer) }
      }
    }
  }

spec fn keeps_records(was: Layer, layer: Layer) -> Bool {
  layer.id == was.id and every round in 0..=was.last_round() {
    every part: Part {
      if record_of(was, part, round) is some(record) {
        record_of(layer, part, round) == record
          and booking_of(layer, part, round) == booking_of(was, part, round)
          and layer.crew_in(round) == was.crew_in(round)
      }
    }
  }
}

pub Plan is Json

pub fn Plan.new(first_week: Week) -> Plan { Plan { first_week } }

pub fn Plan.position_of(self, layer_id: Int) -> Size? {
  @layers.find_where(layer => layer.id == layer_id)
}

pub fn Plan.layer(self, id: Int) -> Layer? {
  claim every layer in @layers {
    if layer.id == id { result == layer }
  }

  claim if result is some(layer) { layer.id == id and @layers.has(layer) }

  @layers.first_where(layer => layer.id == id)
}

pub fn Plan.has_house(self, id: Int) -> Bool { @houses.any(house => house.id == id) }

pub fn Plan.house(self, id: Int) -> House? {
  claim every house in @houses {
    if house.id == id { result == house }
  }

  claim if result is some(house) { house.id == id and @houses.has(house) }

  @houses.first_where(house => house.id == id)
}

pub fn Plan.booking(self, job: Job) -> Booking? {
  claim every layer in @layers {
    if job == latest_job(layer, :work) { result == layer.work }
  }

  claim every layer in @layers {
    if job == latest_job(layer, :inspection) { result == layer.inspection }
  }

  booking_of(try @layer(job.layer), job.part, job.round)
}

pub fn Plan.record(self, job: Job) -> Record? {
  record_of(try @layer(job.layer), job.part, job.round)
}

// The layers of one attic, wall or crawl space, from the deepest outward.
pub fn Plan.lane(self, house: Int, zone: Zone) -> List<Layer> {
  @layers.filter(layer => layer.house == house and layer.zone == zone)
}

pub fn Plan.is_same_but_for_weeks(self, other: Plan) -> Bool {
  self == Plan { ..other, first_week: @first_week }
}

// Some layer of this one's lane has a record, at this position or later.
pub spec fn is_recorded_from(plan: Plan, from: Int, layer: Layer) -> Bool {
  any i, other in plan.layers {
    i >= from and other.shares_lane(layer) and other.has_record()
  }
}

// The material of the deepest such layer.
fn Plan.recorded_from(self, from: Int, layer: Layer) -> Material? {
  claim (result is not none) == is_recorded_from(self, from, layer)

  for i, other in @layers {
    if i >= from and other.shares_lane(layer) and other.has_record() { return other.material }
  }

  none
}

pub fn Plan.set_wait(edit self, material: Material, wait: Wait) {
  claim identical(self, Plan { ..old self, waits: @waits })
  claim every other: Material {
    @waits.after(other) == if other == material { wait } else { (old @waits).after(other) }
  }

  @waits.changed[material] = wait
}

pub fn Plan.reset_waits(edit self) {
  claim identical(self, Plan { ..old self, waits: @waits })
  claim every material: Material { @waits.after(material) == usual_wait(material) }

  @waits = Waits {}
}

pub fn Plan.show_from(edit self, week: Week) {
  claim identical(self, Plan { ..old self, first_week: week })

  @first_week = week
}
