// Goes over a whole plan, to say which jobs clash and what the damage would be.
import ./clashes { Clash, is_clear, is_real, lies_beneath, would_bury }
import ./hours { Booking }
import ./job { Job, Part, Record, booking_of, latest_job, record_of }
import ./layers { Layer, is_fit_to_cover }
import ./materials { Crew }
import ./plan { Plan }

// A job with the verdict on it. `at` is the position of its layer in the plan.
pub data Reviewed { key job: Job, at: Size, layer: Layer, booking: Booking, clashes: List<Clash> }

pub fn Reviewed.has_clash(self) -> Bool { not @clashes.is_empty() }

pub fn Reviewed.record(self) -> Record? { record_of(@layer, @job.part, @job.round) }

pub fn Reviewed.crew(self) -> Crew { @layer.crew_in(@job.round) }

// The verdict names one of this plan's jobs, and has that job's layer and booking.
pub spec fn is_job_of(plan: Plan, reviewed: Reviewed) -> Bool {
  reviewed.at < plan.layers.size
    and reviewed.layer == plan.layers[reviewed.at]
    and reviewed.job.layer == reviewed.layer.id
    and reviewed.booking == booking_of(reviewed.layer, reviewed.job.part, reviewed.job.round)
}

// It also lists just the clashes that the job has, and a recorded job has none.
pub spec fn is_verdict_on(plan: Plan, reviewed: Reviewed) -> Bool {
  if not is_job_of(plan, reviewed) { return false }
  if reviewed.record() is not none { return not reviewed.has_clash() }
  (at, part, booking) = (reviewed.at, reviewed.job.part, reviewed.booking)
  reviewed.has_clash() != is_clear(plan, at, part, booking) and every clash: Clash {
    reviewed.clashes.has(clash) == is_real(plan, at, part, booking, clash)
  }
}

pub fn review_job(plan: Plan, at: Size, part: Part, round: Size) -> Reviewed? {
  require at < plan.layers.size
  claim (result is none) == (booking_of(plan.layers[at], part, round) is none)
  claim if result is some(reviewed) {
    reviewed.at == at
      and reviewed.job.part == part
      and reviewed.job.round == round
      and is_verdict_on(plan, reviewed)
  }

  layer = plan.layers[at]
  booking = try booking_of(layer, part, round)
  job = Job { layer: layer.id, part, round }
  found: List<Clash> = if record_of(layer, part, round) is none {
    clashes.find(plan, at, part, booking)
  } else {
    []
  }

  Reviewed { job, at, layer, booking, clashes: found }
}

// Every job, in the order of the layers.
pub fn review(plan: Plan) -> List<Reviewed> {
  claim every at in 0..plan.layers.size {
    every round in 0..=plan.layers[at].last_round() {
      every part: Part {
        if review_job(plan, at, part, round) is some(job) { result.has(job) }
      }
    }
  }

  // If it finds no clash, all the work that isn't recorded is clear.
  claim if every job in result { not job.has_clash() } {
    every at, layer in plan.layers { layer.is_finished or is_clear(plan, at, :work, layer.work) }
  }

  // It has nothing else, and no job has two verdicts.
  claim every reviewed in result { is_verdict_on(plan, reviewed) }
  claim every i, a in result {
    every j, b in result { i == j or a.job != b.job }
  }

  var jobs = List<Reviewed>()
  for at in 0..plan.layers.size {
    invariant every reviewed in jobs { reviewed.at < at }

    jobs.append(review_layer(plan, at))
  }

  jobs
}

fn review_layer(plan: Plan, at: Size) -> List<Reviewed> {
  require at < plan.layers.size
  claim every round in 0..=plan.layers[at].last_round() {
    every part: Part {
      if review_job(plan, at, part, round) is some(job) { result.has(job) }
    }
  }

  claim any reviewed in result { reviewed.job == latest_job(plan.layers[at], :work) }
  claim every reviewed in result { reviewed.at == at and is_verdict_on(plan, reviewed) }
  claim every i, a in result {
    every j, b in result { i == j or a.job != b.job }
  }

  var jobs = List<Reviewed>()
  for round in 0..=plan.layers[at].last_round() {
    invariant every reviewed in jobs { reviewed.job.round < round }

    if review_job(plan, at, :work, round) is some(work) { jobs.push(work) }
    if review_job(plan, at, :inspection, round) is some(visit) { jobs.push(visit) }
  }

  jobs
}

// Work that's recorded buries nothing.
pub spec fn covers_too_soon(plan: Plan, cover: Int, buried: Int) -> Bool {
  lies_beneath(plan, buried, cover)
    and not plan.layers[cover].is_finished
    and not is_fit_to_cover(plan.layers[buried], plan.waits, plan.layers[cover].work.begins())
}

// To get back to `buried`, whatever went over it too soon comes out, with every layer over that.
pub spec fn comes_out_for(plan: Plan, at: Int, buried: Int) -> Bool {
  lies_beneath(plan, buried, at) and any cover in 0..=at { covers_too_soon(plan, cover, buried) }
}

// The position of the deepest layer that goes over this one too soon.
pub fn buried_by(plan: Plan, buried: Size) -> Size? {
  claim if result is some(cover) { covers_too_soon(plan, cover, buried) }
  claim every at in 0..(result else plan.layers.size) { not covers_too_soon(plan, at, buried) }

  for at, cover in plan.layers {
    if not cover.is_finished and would_bury(plan, at, cover.work, buried) { return at }
  }

  none
}

// The positions of the layers that would have to come out to get back to this one, outermost first.
pub fn tear_out(plan: Plan, buried: Size) -> List<Size> {
  claim every at in 0..plan.layers.size { result.has(at) == comes_out_for(plan, at, buried) }
  claim every at in result { at < plan.layers.size }

  // Nobody is told to tear out work that's recorded.
  claim every at in result { not plan.layers[at].is_finished }
  claim every j in 0..result.size {
    every i in 0..j { result[i] > result[j] }
  }

  // The harm: no layer is left standing on one that comes out.
  claim every lower in result {
    every upper in 0..plan.layers.size {
      if lies_beneath(plan, lower, upper) { result.has(upper) }
    }
  }

  deepest = buried_by(plan, buried) else return []
  var covers = List<Size>()
  for at, cover in reverse plan.layers {
    if at >= deepest and cover.shares_lane(plan.layers[deepest]) { covers.push(at) }
  }

  covers
}

// The layer at `cover` has to come out to get back to something that this job buries.
spec fn is_lost_to(plan: Plan, reviewed: Reviewed, cover: Int) -> Bool {
  reviewed.job.part == :work and reviewed.record() is none and any buried in 0..plan.layers.size {
    covers_too_soon(plan, reviewed.at, buried) and comes_out_for(plan, cover, buried)
  }
}

// All that would have to come out to reach the layers that this job buries, outermost first.
pub fn damage(plan: Plan, reviewed: Reviewed) -> List<Layer> {
  claim if is_verdict_on(plan, reviewed) {
    every at, layer in plan.layers { result.has(layer) == is_lost_to(plan, reviewed, at) }
  }

  // Each comes once, so that its hours aren't counted twice.
  claim every layer in result { plan.layers.has(layer) }
  claim every j in 0..result.size {
    every i in 0..j {
      plan.position_of(result[i].id) is some(outer)
        and plan.position_of(result[j].id) is some(inner)
        and outer > inner
    }
  }

  // The harm: nobody is told to tear out anything for a clear job, or in another lane or house.
  claim if is_verdict_on(plan, reviewed) {
    every layer in result {
      reviewed.has_clash()
        and layer.house == reviewed.layer.house
        and layer.zone == reviewed.layer.zone
    }
  }

  // Nor is a layer left standing on one that comes out.
  claim every lower, layer in plan.layers {
    every upper, other in plan.layers {
      if result.has(layer) and lies_beneath(plan, lower, upper) { result.has(other) }
    }
  }

  var covers = List<Size>()
  for done, clash in reviewed.clashes {
    invariant every j in 0..covers.size {
      every i in 0..j { covers[i] != covers[j] }
    }

    invariant every at in 0..plan.layers.size {
      covers.has(at) == any i in 0..done {
        reviewed.clashes[i] is :buries(lower, _) and comes_out_for(plan, at, lower)
      }
    }

    :buries(buried, _) = clash else continue
    covers.append(tear_out(plan, buried).filter(at => not covers.has(at)))
  }

  prove if is_verdict_on(plan, reviewed)
      and reviewed.job.part == :work
      and reviewed.record() is none {
    every i, other in plan.layers {
      if covers_too_soon(plan, reviewed.at, i) {
        reviewed.clashes.has(:buries(i, other.stage_at(plan.waits, reviewed.booking.begins())))
      }
    }
  }

  prove if is_verdict_on(plan, reviewed) {
    every at in 0..plan.layers.size { covers.has(at) == is_lost_to(plan, reviewed, at) }
  }

  spec unsorted = covers
  outermost_first = covers.sorted().reversed()
  prove every at in 0..plan.layers.size { outermost_first.has(at) == unsorted.has(at) }

  prove every at, layer in plan.layers { plan.position_of(layer.id) == at }
  outermost_first.map(at => plan.layers[at])
}

// A clash's kind, the id of the other layer, and the other job's round.
spec fn cause(plan: Plan, clash: Clash) -> (Str, Int?, Size) {
  match clash {
    :buries(i, _) => ("buries", plan.layers.get(i)?.id, 0)
    :crew_taken(i, round) => ("crew", plan.layers.get(i)?.id, round)
    :blower_taken(i, round) => ("blower", plan.layers.get(i)?.id, round)
    :inspector_taken(i, round) => ("inspector", plan.layers.get(i)?.id, round)
    :house_closed(i, round) => ("closed", plan.layers.get(i)?.id, round)
    :too_soon_to_inspect => ("too soon", none, 0)
    :residents_home => ("residents", none, 0)
    :before_failure => ("before failure", none, 0)
  }
}

// Whether clashes in two plans are of the same kind, and with the same layer and round. A change
// may have given that layer another position or stage.
fn is_same_clash(before: Plan, had: Clash, after: Plan, has: Clash) -> Bool {
  claim result == (cause(before, had) == cause(after, has))

  match (had, has) {
    (:buries(i, _), :buries(j, _)) => before.layers.get(i)?.id == after.layers.get(j)?.id
    (:crew_taken(i, was), :crew_taken(j, round))
      | (:blower_taken(i, was), :blower_taken(j, round))
      | (:inspector_taken(i, was), :inspector_taken(j, round))
      | (:house_closed(i, was), :house_closed(j, round)) =>
        was == round and before.layers.get(i)?.id == after.layers.get(j)?.id
    else => had == has
  }
}

// The job was there before the change, and now has a clash that it didn't have then.
spec fn is_upset(before: Plan, earlier: [Reviewed], after: Plan, now: Reviewed) -> Bool {
  any was in earlier {
    was.job == now.job and any has in now.clashes {
      every had in was.clashes { cause(before, had) != cause(after, has) }
    }
  }
}

// The jobs that have a clash after a change that they didn't have before it.
pub fn newly_clashing(before: Plan, after: Plan) -> List<Reviewed> {
  claim every now in review(after) {
    result.has(now) == is_upset(before, review(before), after, now)
  }

  // The harm: no job stops being clear without a warning, and no warning is about a clear job.
  claim every was in review(before) {
    every now in review(after) {
      if was.job == now.job and not was.has_clash() and now.has_clash() { result.has(now) }
    }
  }

  claim every now in result { is_verdict_on(after, now) and now.has_clash() }

  earlier = Map.of(review(before), it => (it.job, it.clashes))
  prove every was in review(before) { earlier.get(was.job) == was.clashes }
  prove every job, known in earlier {
    any was in review(before) { was.job == job and was.clashes == known }
  }

  prove every was in review(before) {
    every now in review(after) {
      if was.job == now.job and not was.has_clash() and now.has_clash() {
        now.clashes.has(now.clashes[0]) and is_upset(before, review(before), after, now)
      }
    }
  }

  review(after).filter(now => {
    known = earlier.get(now.job) else return false
    now.clashes.any(has => not known.any(had => is_same_clash(before, had, after, has)))
  })
}
