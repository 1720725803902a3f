// When a job may be recorded, and making a record or taking it back.
part of plan

pub fn Plan.why_not_record(self, job: Job, reached: Hour) -> Refusal? {
  claim every at, layer in @layers {
    if layer.id == job.layer and @booking(job) is some(booking) {
      (result is none)
        == (@record(job) is none
          and booking.ends() <= reached
          and rests_on_records(self, at, job.part))
    }
  }

  at = try @position_of(job.layer)
  booking = try @booking(job)
  if @record(job) is some(record) { return :closed_off(record) }
  if booking.ends() > reached { return :not_over(booking.ends()) }
  :rests_on_unrecorded(try @first_unrecorded_under(at, job.part))
}

pub spec fn rests_on_records(plan: Plan, at: Size, part: Part) -> Bool {
  require at < plan.layers.size

  layer = plan.layers[at]
  (part == :work or layer.is_finished) and every i, lower in plan.layers {
    if i < at and lower.shares_lane(layer) { lower.is_all_recorded() }
  }
}

// The first job with no record, of those that this one rests on.
fn Plan.first_unrecorded_under(self, at: Size, part: Part) -> Job? {
  require at < @layers.size
  claim (result is none) == rests_on_records(self, at, part)

  layer = @layers[at]
  for lower in @layers[..at] {
    if lower.shares_lane(layer) and not lower.is_all_recorded() {
      return latest_job(lower, if lower.is_finished { :inspection } else { :work })
    }
  }

  if part == :inspection and not layer.is_finished { latest_job(layer, :work) } else { none }
}

// Marks work Finished, or an inspection Passed.
pub fn Plan.confirm(edit self, job: Job, reached: Hour) {
  claim fails == ((old self).why_not_record(job, reached) is not none)
  claim identical(self, Plan { ..old self, layers: @layers })
  claim @layers.size == old @layers.size
  claim every i, was in old @layers {
    is_marked =
      succeeds and was.id == job.layer and booking_of(was, job.part, job.round) is not none
    @layers[i] == if is_marked { marked(was, job.part, true) } else { was }
  }

  if @why_not_record(job, reached) is some(refusal) { fail refusal }
  at = @position_of(job.layer) else return
  if @booking(job) is not none { @layers[at] = marked(@layers[at], job.part, true) }
}

fn marked(layer: Layer, part: Part, is_recorded: Bool) -> Layer {
  match part {
    :work => Layer { ..layer, is_finished: is_recorded }
    :inspection => Layer { ..layer, has_passed: is_recorded }
  }
}

// Marks an inspection Failed, and begins the layer's next round with these two bookings.
pub fn Plan.fail_inspection(edit self, job: Job, reached: Hour, repair: Booking, visit: Booking) {
  require job.part == :inspection
  claim fails == ((old self).why_not_record(job, reached) is not none)
  claim identical(self, Plan { ..old self, layers: @layers })
  claim @layers.size == old @layers.size
  claim every i, was in old @layers {
    if succeeds and job == latest_job(was, :inspection) and was.inspection is not none {
      is_repair_of(was, @layers[i]) and @layers[i].work == repair and @layers[i].inspection == visit
    } else {
      @layers[i] == was
    }
  }

  if @why_not_record(job, reached) is some(refusal) { fail refusal }
  failed = @booking(job) else return
  edit layer = @layers[@position_of(job.layer) else return]
  layer.failures.push(Failure { crew: layer.crew, work: layer.work, visit: failed })
  (layer.work, layer.inspection, layer.is_finished) = (repair, visit, false)
}

// `layer` is `was` with its last visit failed, and a new round that has no records.
pub spec fn is_repair_of(was: Layer, layer: Layer) -> Bool {
  failed = was.inspection else return false
  layer.failures == was.failures + [Failure { crew: was.crew, work: was.work, visit: failed }]
    and layer == Layer {
      ..was,
      work: layer.work,
      inspection: layer.inspection,
      is_finished: false,
      failures: layer.failures,
    }
}

// Taking back a failure removes its repair and its new visit.
pub fn Plan.take_back(edit self, job: Job) {
  // It's refused exactly when another record rests on this one.
  claim fails == any at, was in old @layers {
    was.id == job.layer
      and record_of(was, job.part, job.round) is not none
      and (is_recorded_from(old self, at + 1, was) or has_later_record(was, job))
  }

  claim identical(self, Plan { ..old self, layers: @layers })
  claim @layers.size == old @layers.size
  claim every i, was in old @layers {
    if fails or was.id != job.layer or record_of(was, job.part, job.round) is none {
      @layers[i] == was
    } else if job.round == was.last_round() {
      @layers[i] == marked(was, job.part, false)
    } else {
      // It's the layer that failed in that round, though its repair may have gone to another crew.
      @layers[i].is_finished
        and @layers[i].last_round() == job.round
        and is_repair_of(@layers[i], Layer { ..was, crew: @layers[i].crew })
    }
  }

  at = @position_of(job.layer) else return
  layer = @layers[at]
  record = record_of(layer, job.part, job.round) else return
  if job.part == :work and record_of(layer, :inspection, job.round) is not none {
    fail Refusal.inspection_rests_on_it(layer.material)
  }

  if record_of(layer, :work, job.round + 1) is not none {
    fail Refusal.repair_rests_on_it(layer.material)
  }

  if @recorded_from(at + 1, layer) is some(cover) { fail Refusal.work_rests_on_it(cover) }
  if record == :failed {
    undo_failure(edit @layers[at])
  } else {
    @layers[at] = marked(layer, job.part, false)
  }
}

// Whether another job of the layer has a record, and comes after this one.
spec fn has_later_record(layer: Layer, job: Job) -> Bool {
  record_of(layer, :work, job.round + 1) is not none
    or (job.part == :work and record_of(layer, :inspection, job.round) is not none)
}

fn undo_failure(edit layer: Layer) {
  last = layer.failures.pop() else panic("the layer has failed")
  (layer.crew, layer.work, layer.inspection) = (last.crew, last.work, last.visit)
  layer.is_finished = true
}
