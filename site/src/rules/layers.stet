// One layer of one house, and when it's fit to be covered.
import ./hours { Booking, Hour, Span }
import ./materials { Crew, Material, Waits, Zone }

// Work that's recorded as finished, and the visit at which it failed.
pub data Failure { crew: Crew, work: Booking, visit: Booking }

// A layer that has to be inspected always has a visit booked, so none can be forgotten.
//
// It's worked on in *rounds*. Round 0 puts it in, and each failure begins another, with a repair
// and a new visit. The earlier rounds are in `failures`, and the other fields are about the last,
// which is the only one that can have a job with no record.
pub data Layer {
  key id: Int,
  house: Int,
  zone: Zone,
  material: Material,
  crew: Crew,
  work: Booking,
  inspection: Booking? = none,
  is_finished: Bool = false,
  has_passed: Bool = false,
  failures: List<Failure> = [],
}

pub fn Layer.last_round(self) -> Size { @failures.size }

pub fn Layer.crew_in(self, round: Size) -> Crew {
  if round < @failures.size { @failures[round].crew } else { @crew }
}

pub fn Layer.work_in(self, round: Size) -> Booking {
  if round < @failures.size { @failures[round].work } else { @work }
}

pub fn Layer.visit_in(self, round: Size) -> Booking? {
  if round < @failures.size { @failures[round].visit } else { @inspection }
}

pub fn Layer.has_failed(self) -> Bool { not @failures.is_empty() }

pub fn Layer.has_record(self) -> Bool { @is_finished or @has_failed() }

pub fn Layer.is_all_recorded(self) -> Bool { @is_finished and (@inspection is none or @has_passed) }

pub fn Layer.shares_lane(self, other: Layer) -> Bool {
  @house == other.house and @zone == other.zone
}

pub fn Layer.dry_at(self, waits: Waits) -> Hour { @work.ends() + waits.after(@material).drying }

pub fn Layer.dries(self, waits: Waits) -> Span { Span { from: @work.ends(), to: @dry_at(waits) } }

// The hours in which this layer closes its house, to the residents and to other work.
pub fn Layer.keeps_out(self, waits: Waits) -> Span? {
  reentry = try waits.after(@material).reentry
  Span { from: @work.begins(), to: @work.ends() + reentry }
}

// An inspector can only pass a layer that's finished and dry, so an earlier visit is worth nothing.
// But a pass that's recorded always counts.
pub fn Layer.is_inspected_too_soon(self, waits: Waits) -> Bool {
  not @has_passed and @inspection is some(visit) and visit.begins() < @dry_at(waits)
}

pub type Stage = planned | under_way | drying | uninspected | done

// The brief's words: finished, dry and, where required, inspected. Drying is a plain difference of
// wall-clock hours, so nights and weekends count.
pub spec fn is_fit_to_cover(layer: Layer, waits: Waits, hour: Int) -> Bool {
  finished = layer.work.ends()
  drying = waits.after(layer.material).drying
  is_inspected = if layer.inspection is some(visit) {
    visit.ends() <= hour and (layer.has_passed or visit.begins() - finished >= drying)
  } else {
    true
  }

  finished <= hour and hour - finished >= drying and is_inspected
}

pub fn Layer.stage_at(self, waits: Waits, hour: Hour) -> Stage {
  claim (result == :done) == is_fit_to_cover(self, waits, hour)
  claim (result == :planned) == (hour <= @work.begins())
  claim (result == :under_way) == (@work.begins() < hour < @work.ends())
  claim (result == :drying) == (0 <= hour - @work.ends() < waits.after(@material).drying)

  if hour <= @work.begins() { return :planned }
  if hour < @work.ends() { return :under_way }
  if hour < @dry_at(waits) { return :drying }
  visit = @inspection else return :done
  if hour < visit.ends() or @is_inspected_too_soon(waits) { :uninspected } else { :done }
}
