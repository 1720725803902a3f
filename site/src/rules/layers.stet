// One layer of one house, and when it's fit to be covered.
import ./hours { Booking, Hour, Span }
import ./materials { Crew, Material, Waits, Zone }

// Work that's recorded as finished, and the visit at which it failed.
pub data Failure { crew: Crew, work: Booking, visit: Booking }

// A layer that has to be inspected always has a visit booked, so none can be forgotten.
//
// It's worked on in *rounds*. Round 0 puts it in, and each failure begins another, with a repair
// and a new visit. The earlier rounds are in `failures`, and the other fields are about the last,
// which is the only one that can have a job with no record.
pub data Layer {
  key id: Int,
  house: Int,
  zone: Zone,
  material: Material,
  crew: Crew,
  work: Booking,
  inspection: Booking? = none,
  is_finished: Bool = false,
  has_passed: Bool = false,
  failures: List<Failure> = [],
}

pub fn Layer.last_round(self) -> Size { @failures.size }

pub fn Layer.crew_in(self, round: Size) -> Crew {
  if round < @failures.size { @failures[round].crew } else { @crew }
}

pub fn Layer.work_in(self, round: Size) -> Booking {
  if round < @failures.size { @failures[round].work } else { @work }
}

pub fn Layer.visit_in(self, round: Size) -> Booking? {
  if round < @failures.size { @failures[round].visit } else { @inspection }
}

pub fn Layer.rounds(self) -> List<Size> {
  claim result.size == @last_round() + 1 and every i, round in result { round == i }

  List.filled_by(@last_round() + 1, round => round)
}

pub fn Layer.has_failed(self) -> Bool { not @failures.is_empty() }

pub fn Layer.has_record(self) -> Bool { @is_finished or @has_failed() }

pub fn Layer.is_all_recorded(self) -> Bool { @is_finished and (@inspection is none or @has_passed) }

pub fn Layer.shares_lane(self, other: Layer) -> Bool {
  @house == other.house and @zone == other.zone
}

pub fn Layer.dry_at(self, waits: Waits) -> Hour { @dries(waits, @work).to }

// In these two, `work` is the layer's own in some round, or a booking that it might be moved to.
pub fn Layer.dries(self, waits: Waits, work: Booking) -> Span {
  Span { from: work.ends(), to: work.ends() + waits.after(@material).drying }
}

// The hours in which that work closes its house, to the residents and to other work.
pub fn Layer.keeps_out(self, waits: Waits, work: Booking) -> Span? {
  reentry = try waits.after(@material).reentry
  Span { from: work.begins(), to: work.ends() + reentry }
}

// Whether a visit that it failed hasn't ended by this hour.
pub fn Layer.fails_after(self, hour: Int) -> Bool {
  claim result == any failure in @failures { hour < failure.visit.ends() }

  @failures.any(failure => hour < failure.visit.ends())
}

// An inspector can only pass a layer that's finished and dry, and has had its failures, so an
// earlier visit is worth nothing. But a pass that's recorded always counts.
pub fn Layer.is_inspected_too_soon(self, waits: Waits) -> Bool {
  not @has_passed
    and @inspection is some(visit)
    and (visit.begins() < @dry_at(waits) or @fails_after(visit.begins()))
}

// By this hour, that round's visit has failed and its repair has begun.
pub spec fn is_left_behind(layer: Layer, round: Size, hour: Int) -> Bool {
  round < layer.failures.size
    and layer.failures[round].visit.ends() <= hour
    and layer.work_in(round + 1).begins() <= hour
}

pub fn Layer.round_at(self, hour: Hour) -> Size {
  claim result <= @last_round() and not is_left_behind(self, result, hour)
  claim every round in 0..result { is_left_behind(self, round, hour) }

  for round, failure in @failures {
    if hour < failure.visit.ends() or hour < @work_in(round + 1).begins() { return round }
  }

  @last_round()
}

pub type Stage = planned | under_way | drying | uninspected | failed | done

// The brief's words: finished, dry and, where required, inspected. Drying is a plain difference of
// wall-clock hours, so nights and weekends count. After a failure, they're about the repair.
pub spec fn is_fit_to_cover(layer: Layer, waits: Waits, hour: Int) -> Bool {
  finished = layer.work.ends()
  drying = waits.after(layer.material).drying
  is_inspected = if layer.inspection is some(visit) {
    is_in_time = visit.begins() - finished >= drying and not layer.fails_after(visit.begins())
    visit.ends() <= hour and (layer.has_passed or is_in_time)
  } else {
    true
  }

  is_repaired = every round in 0..layer.failures.size { is_left_behind(layer, round, hour) }
  finished <= hour and hour - finished >= drying and is_inspected and is_repaired
}

pub fn Layer.stage_at(self, waits: Waits, hour: Hour) -> Stage {
  spec current = @round_at(hour)
  spec job = @work_in(current)
  claim (result == :done) == is_fit_to_cover(self, waits, hour)
  claim (result == :failed) == (current < @last_round() and @failures[current].visit.ends() <= hour)
  claim if result != :failed {
    (result == :planned) == (current == 0 and hour <= job.begins())
      and (result == :under_way) == (result != :planned and job.begins() <= hour < job.ends())
      and (result == :drying) == (0 <= hour - job.ends() < waits.after(@material).drying)
  }

  round = @round_at(hour)
  work = @work_in(round)
  fails_in_it = round < @last_round()
  if fails_in_it and hour >= @failures[round].visit.ends() { return :failed }
  if round == 0 and hour <= work.begins() { return :planned }
  if hour < work.ends() { return :under_way }
  if hour < @dries(waits, work).to { return :drying }
  if fails_in_it { return :uninspected }
  visit = @inspection else return :done
  if hour < visit.ends() or @is_inspected_too_soon(waits) { :uninspected } else { :done }
}
