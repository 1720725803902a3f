// How one house stands at one hour, which is all that the cutaway needs to know.
import ./demand
import ./hours { Hour }
import ./layers { Layer, Stage }
import ./materials { Zone }
import ./plan { House, Plan }
import ./review { tear_out }

// `gets_buried` and `gets_torn_out` are about the whole plan, so they show at any hour.
pub data Seen {
  layer: Layer,
  stage: Stage,
  labor_done: Int,
  has_crew: Bool,
  has_inspector: Bool,
  gets_buried: Bool,
  gets_torn_out: Bool,
}

pub type Residents = home | away | caught_at_home

pub data Snapshot { layers: List<Seen>, residents: Residents }

pub fn Snapshot.new(plan: Plan, house: House, hour: Hour) -> Snapshot {
  var layers = List<Seen>(), torn_out = List<Size>()
  for at, layer in plan.layers {
    if layer.house != house.id { continue }
    covers = tear_out(plan, at)
    torn_out.extend(covers)
    layers.push(Seen {
      layer,
      stage: layer.stage_at(plan.waits, hour),
      labor_done: layer.work.labor_done_by(hour),
      has_crew: layer.work.is_at_work(hour),
      has_inspector: layer.inspection?.is_at_work(hour) else false,
      gets_buried: not covers.is_empty(),
      gets_torn_out: torn_out.has(at),
    })
  }

  Snapshot { layers, residents: residents_at(plan, house, hour) }
}

fn residents_at(plan: Plan, house: House, hour: Hour) -> Residents {
  if house.is_empty_at(hour) { return :away }
  if demand.must_be_away(plan, house).any(span => span.has(hour)) { :caught_at_home } else { :home }
}

pub fn Snapshot.lane(self, zone: Zone) -> List<Seen> {
  @layers.filter(seen => seen.layer.zone == zone)
}
