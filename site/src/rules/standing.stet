// What a job is called. One with no clash of its own can still be spoiled by another in its lane,
// or be waiting for a record. That's only for showing, so offers and warnings know nothing of it.
import ./clashes { lies_beneath }
import ./hours { Hour }
import ./job { Part, Record, booking_of, is_due, record_of }
import ./layers { Layer }
import ./plan { Plan }
import ./review { Reviewed, buried_by, comes_out_for, covers_too_soon, is_verdict_on }

// A job is at risk because the layer at `cover` goes over the one at `buried` too soon. One that's
// on hold names the oldest due job that it rests on.
pub type Standing =
  | clear
  | unconfirmed
  | on_hold(at: Size, part: Part)
  | at_risk(cover: Size, buried: Size)
  | clashing
  | recorded(Record)

// Only a layer's last round can have a job that's due.
fn is_part_due(layer: Layer, part: Part, reached: Hour) -> Bool {
  claim result == any round in 0..=layer.last_round() {
    record_of(layer, part, round) is none
      and booking_of(layer, part, round) is some(booking)
      and booking.ends() <= reached
  }

  last = layer.last_round()
  booking = booking_of(layer, part, last) else return false
  is_due(booking, record_of(layer, part, last), reached)
}

pub fn has_due_job(layer: Layer, reached: Hour) -> Bool {
  is_part_due(layer, :work, reached) or is_part_due(layer, :inspection, reached)
}

spec fn is_doomed(plan: Plan, at: Int) -> Bool {
  any other in 0..plan.layers.size {
    covers_too_soon(plan, other, at) or comes_out_for(plan, at, other)
  }
}

// The job rests on this part of the layer at `lower`, which is due.
spec fn waits_for(plan: Plan, job: Reviewed, lower: Size, part: Part, reached: Hour) -> Bool {
  inspects_it = lower == job.at and part == :work and job.job.part == :inspection
  lower < plan.layers.size
    and (lies_beneath(plan, lower, job.at) or inspects_it)
    and is_part_due(plan.layers[lower], part, reached)
}

spec fn start_of(plan: Plan, at: Size, part: Part) -> Int {
  require at < plan.layers.size

  booking_of(plan.layers[at], part, plan.layers[at].last_round())?.start else 0
}

pub fn standing_of(plan: Plan, job: Reviewed, reached: Hour) -> Standing {
  require job.at < plan.layers.size

  spec is_open = job.record() is none
  spec is_sound = is_open and not job.has_clash() and not is_doomed(plan, job.at)
  spec has_ended = job.booking.ends() <= reached
  spec is_waiting = any lower in 0..=job.at {
    any part: Part { waits_for(plan, job, lower, part, reached) }
  }

  claim if job.record() is some(record) {
    result == :recorded(record)
  } else {
    result is not :recorded(_)
  }

  claim (result == :clashing) == (is_open and job.has_clash())
  claim (result == :unconfirmed) == (is_sound and has_ended)
  claim (result is :on_hold(_, _)) == (is_sound and not has_ended and is_waiting)

  // The harm: nothing is called clear if its layer gets buried or would be torn out, or if it's due
  // or rests on a job that is.
  claim (result == :clear) == (is_sound and not has_ended and not is_waiting)

  // The burial that's named is real, and is of this job's layer or has it torn out.
  claim if result is :at_risk(cover, buried) {
    covers_too_soon(plan, cover, buried)
      and (buried == job.at or (cover <= job.at and comes_out_for(plan, job.at, buried)))
  }

  claim if result is :on_hold(at, part) { is_oldest_due(plan, job, at, part, reached) }

  if job.record() is some(record) { return :recorded(record) }
  if job.has_clash() { return :clashing }
  if spoiling_burial(plan, job.at) is some((cover, buried)) { return :at_risk(cover, buried) }
  if is_due(job.booking, job.record(), reached) { return :unconfirmed }
  (at, part) = oldest_due_under(plan, job, reached) else return :clear
  :on_hold(at, part)
}

// The positions of a cover and what it buries, if this layer gets buried or would be torn out.
fn spoiling_burial(plan: Plan, at: Size) -> (Size, Size)? {
  require at < plan.layers.size
  claim (result is not none) == is_doomed(plan, at)
  claim if result is some((cover, buried)) {
    covers_too_soon(plan, cover, buried)
      and (buried == at or (cover <= at and comes_out_for(plan, at, buried)))
  }

  if buried_by(plan, at) is some(cover) { return (cover, at) }
  for lower in 0..at {
    invariant every done in 0..lower { not comes_out_for(plan, at, done) }

    if not plan.layers[lower].shares_lane(plan.layers[at]) { continue }
    if buried_by(plan, lower) is some(cover) and cover <= at { return (cover, lower) }
  }

  none
}

spec fn is_oldest_due(plan: Plan, job: Reviewed, at: Size, part: Part, reached: Hour) -> Bool {
  waits_for(plan, job, at, part, reached) and every lower in 0..plan.layers.size {
    every other: Part {
      if waits_for(plan, job, lower, other, reached) {
        start_of(plan, at, part) <= start_of(plan, lower, other)
      }
    }
  }
}

fn oldest_due_under(plan: Plan, job: Reviewed, reached: Hour) -> (Size, Part)? {
  require job.at < plan.layers.size
  claim if result is some((at, part)) {
    is_oldest_due(plan, job, at, part, reached)
  } else {
    every lower in 0..=job.at {
      every part: Part { not waits_for(plan, job, lower, part, reached) }
    }
  }

  var due = List<(Size, Part, Int)>()
  for at in 0..=job.at {
    invariant every (lower, part, start) in due {
      waits_for(plan, job, lower, part, reached) and start == start_of(plan, lower, part)
    }

    invariant every lower in 0..at {
      every part: Part {
        if waits_for(plan, job, lower, part, reached) {
          due.has((lower, part, start_of(plan, lower, part)))
        }
      }
    }

    layer = plan.layers[at]
    if not layer.shares_lane(plan.layers[job.at]) { continue }
    if (at < job.at or job.job.part == :inspection) and is_part_due(layer, :work, reached) {
      due.push((at, :work, layer.work.start))
    }

    if at < job.at
        and layer.inspection is some(visit)
        and is_part_due(layer, :inspection, reached) {
      due.push((at, :inspection, visit.start))
    }
  }

  oldest = try due.min_by(it => it.2)
  (oldest.0, oldest.1)
}

// The harm that a failure warns of: no work is called clear if it goes over that layer before a new
// visit has ended. Unless that has passed, it has to come after the failures and a dry repair.
pub proof fn a_failed_layer_is_inspected_again(
  plan: Plan,
  job: Reviewed,
  lower: Size,
  reached: Hour,
) {
  require is_verdict_on(plan, job) and job.job.part == :work and lies_beneath(plan, lower, job.at)
  require standing_of(plan, job, reached) == :clear

  spec layer = plan.layers[lower]
  claim every failure in layer.failures {
    failure.visit.ends() <= job.booking.begins()
      and layer.inspection is some(visit)
      and visit.ends() <= job.booking.begins()
      and (layer.has_passed
        or visit.begins()
          >= max(failure.visit.ends(), layer.work.ends() + plan.waits.after(layer.material).drying))
  }
}
