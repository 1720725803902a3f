// How one house stands at one hour, which is all that the cutaway needs to know.
import ./closed_hours { closed_spans, is_caught }
import ./hours { Hour }
import ./job { Part, booking_of }
import ./layers { Layer, Stage }
import ./materials { Zone }
import ./plan { House, Plan }
import ./review { buried_by, comes_out_for, covers_too_soon, tear_out }

// `gets_buried` and `gets_torn_out` are about the whole plan, so they show at any hour.
// `labor_done` is of the round that the layer has reached.
pub data Seen {
  layer: Layer,
  round: Size,
  stage: Stage,
  labor_done: Int,
  has_crew: Bool,
  has_inspector: Bool,
  gets_buried: Bool,
  gets_torn_out: Bool,
}

pub type Residents = home | away | caught_at_home

pub data Snapshot { layers: List<Seen>, residents: Residents }

spec fn shows_progress(seen: Seen, plan: Plan, hour: Hour) -> Bool {
  seen.stage == seen.layer.stage_at(plan.waits, hour)
    and seen.round == seen.layer.round_at(hour)
    and seen.labor_done == seen.layer.work_in(seen.round).labor_done_by(hour)
    and seen.has_crew == is_attended(seen.layer, :work, hour)
    and seen.has_inspector == is_attended(seen.layer, :inspection, hour)
}

spec fn shows_fate(seen: Seen, plan: Plan) -> Bool {
  at = plan.position_of(seen.layer.id) else return false
  is_buried = any cover in 0..plan.layers.size { covers_too_soon(plan, cover, at) }
  is_torn_out = any buried in 0..plan.layers.size { comes_out_for(plan, at, buried) }
  seen.gets_buried == is_buried and seen.gets_torn_out == is_torn_out
}

pub fn Snapshot.new(plan: Plan, house: House, hour: Hour) -> Snapshot {
  claim result.layers.map(seen => seen.layer)
    == plan.layers.filter(layer => layer.house == house.id)
  claim every seen in result.layers { shows_progress(seen, plan, hour) }
  claim every seen in result.layers { shows_fate(seen, plan) }
  claim (result.residents == :away) == house.is_empty_at(hour)
  claim (result.residents == :caught_at_home) == is_caught(plan, house, :all_work, hour)

  var layers = List<Seen>(), torn_out = List<Size>()
  for at, layer in plan.layers {
    invariant every cover, other in plan.layers {
      if other.house == house.id {
        torn_out.has(cover) == any buried in 0..at { comes_out_for(plan, cover, buried) }
      }
    }

    if layer.house != house.id { continue }
    prove plan.position_of(layer.id) == at
    torn_out.extend(tear_out(plan, at))
    round = layer.round_at(hour)
    layers.push(Seen {
      layer,
      round,
      stage: layer.stage_at(plan.waits, hour),
      labor_done: layer.work_in(round).labor_done_by(hour),
      has_crew: is_attended(layer, :work, hour),
      has_inspector: is_attended(layer, :inspection, hour),
      gets_buried: buried_by(plan, at) is not none,
      gets_torn_out: torn_out.has(at),
    })
  }

  Snapshot { layers, residents: residents_at(plan, house, hour) }
}

fn is_attended(layer: Layer, part: Part, hour: Hour) -> Bool {
  claim result == any round in 0..=layer.last_round() {
    booking_of(layer, part, round) is some(booking) and booking.is_at_work(hour)
  }

  for round in 0..=layer.last_round() {
    if booking_of(layer, part, round) is some(booking) and booking.is_at_work(hour) { return true }
  }

  false
}

fn residents_at(plan: Plan, house: House, hour: Hour) -> Residents {
  if house.is_empty_at(hour) { return :away }
  is_closed = closed_spans(plan, house, :all_work).any(span => span.has(hour))
  if is_closed { :caught_at_home } else { :home }
}

pub fn Snapshot.lane(self, zone: Zone) -> List<Seen> {
  @layers.filter(seen => seen.layer.zone == zone)
}
