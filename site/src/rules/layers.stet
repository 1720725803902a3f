// One layer of one house, and when it's fit to be covered.
import ./hours { Booking, Hour, Span }
import ./materials { Crew, Material, Waits, Zone }

// A layer that has to be inspected always has a visit booked, so none can be forgotten.
pub data Layer {
  key id: Int,
  house: Int,
  zone: Zone,
  material: Material,
  crew: Crew,
  work: Booking,
  inspection: Booking? = none,
  is_finished: Bool = false,
  has_passed: Bool = false,
}

pub fn Layer.has_record(self) -> Bool { @is_finished }

pub fn Layer.is_all_recorded(self) -> Bool { @is_finished and (@inspection is none or @has_passed) }

pub fn Layer.shares_lane(self, other: Layer) -> Bool {
  @house == other.house and @zone == other.zone
}

pub fn Layer.dry_at(self, waits: Waits) -> Hour { @work.ends() + waits.after(@material).drying }

pub fn Layer.dries(self, waits: Waits) -> Span { Span { from: @work.ends(), to: @dry_at(waits) } }

// The hours in which this layer closes its house, to the residents and to other work.
pub fn Layer.keeps_out(self, waits: Waits) -> Span? {
  reentry = try waits.after(@material).reentry
  Span { from: @work.begins(), to: @work.ends() + reentry }
}

// An inspector can only pass a layer that's finished and dry, so an earlier visit is worth nothing.
// But a pass that's recorded always counts.
pub fn Layer.is_inspected_too_soon(self, waits: Waits) -> Bool {
  not @has_passed and @inspection is some(visit) and visit.begins() < @dry_at(waits)
}

pub type Stage = planned | under_way | drying | uninspected | done

// The brief's words: finished, dry and, where required, inspected. Drying is a plain difference of
// wall-clock hours, so nights and weekends count.
pub spec fn is_fit_to_cover(layer: Layer, waits: Waits, hour: Int) -> Bool {
  finished = layer.work.ends()
  drying = waits.after(layer.material).drying
  is_inspected = if layer.inspection is some(visit) {
    visit.ends() <= hour and (layer.has_passed or visit.begins() - finished >= drying)
  } else {
    true
  }

  finished <= hour and hour - finished >= drying and is_inspected
}

pub fn Layer.stage_at(self, waits: Waits, hour: Hour) -> Stage {
  claim (result == :done) == is_fit_to_cover(self, waits, hour)
  claim (result == :planned) == (hour <= @work.begins())
  claim (result == :under_way) == (@work.begins() < hour < @work.ends())
  claim (result == :drying) == (0 <= hour - @work.ends() < waits.after(@material).drying)

  if hour <= @work.begins() { return :planned }
  if hour < @work.ends() { return :under_way }
  if hour < @dry_at(waits) { return :drying }
  visit = @inspection else return :done
  if hour < visit.ends() or @is_inspected_too_soon(waits) { :uninspected } else { :done }
}
