// What a job is called. One with no clash of its own can still be spoiled by another in its lane.
// That's only for showing, so offers and warnings know nothing of it.
import ./plan { Plan }
import ./review { Reviewed, buried_by, comes_out_for, covers_too_soon }

// A job is at risk because the layer at `cover` goes over the one at `buried` too soon.
pub type Standing = clear | at_risk(cover: Size, buried: Size) | clashing

spec fn is_doomed(plan: Plan, at: Int) -> Bool {
  any other in 0..plan.layers.size {
    covers_too_soon(plan, other, at) or comes_out_for(plan, at, other)
  }
}

pub fn standing_of(plan: Plan, job: Reviewed) -> Standing {
  require job.at < plan.layers.size
  claim (result == :clashing) == job.has_clash()

  // The harm: nothing is called clear if its layer gets buried or would be torn out.
  claim (result == :clear) == (not job.has_clash() and not is_doomed(plan, job.at))

  // The burial that's named is real, and is of this job's layer or has it torn out.
  claim if result is :at_risk(cover, buried) {
    covers_too_soon(plan, cover, buried)
      and (buried == job.at or (cover <= job.at and comes_out_for(plan, job.at, buried)))
  }

  if job.has_clash() { return :clashing }
  if buried_by(plan, job.at) is some(cover) { return :at_risk(cover, job.at) }
  for lower in 0..job.at {
    if not plan.layers[lower].shares_lane(plan.layers[job.at]) { continue }
    if buried_by(plan, lower) is some(cover) and cover <= job.at { return :at_risk(cover, lower) }
  }

  :clear
}
