// Whether anyone would be at home in a closed house. `reached` is the last whole hour that has come
// by the real clock, so it's the first that isn't over.
import ./demand { is_unsafe }
import ./hours { Hour }
import ./plan { Plan }
import ./review { Reviewed, review }

// Whether the page may say "No clashes". `jobs` is the plan's review.
pub fn is_all_clear(plan: Plan, jobs: [Reviewed], reached: Hour) -> Bool {
  // The harm: it's never said while residents are, or will be, at home in a closed house.
  claim if result and jobs == review(plan) {
    every house in plan.houses {
      every hour: Hour {
        if hour >= reached and is_unsafe(plan, house, hour) { house.is_empty_at(hour) }
      }
    }
  }

  not jobs.any(job => job.has_clash())
}
