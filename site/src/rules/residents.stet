// Whether anyone would be at home in a closed house. Work with no record says so by a clash, but
// recorded work has none, so its house gets a notice. `reached` is the last whole hour that has
// come by the real clock, so it's the first that isn't over.
import ./demand { includes, is_unsafe }
import ./hours { Hour, Span }
import ./layers { Layer }
import ./materials { Waits }
import ./plan { House, Plan, record_of }
import ./review { Reviewed, review }

// This round's work or repair is recorded, has begun by this hour, and its re-entry time isn't up.
spec fn keeps_out_at(layer: Layer, waits: Waits, round: Size, hour: Int) -> Bool {
  record_of(layer, :work, round) is not none
    and waits.after(layer.material).reentry is some(reentry)
    and layer.work_in(round).begins() <= hour < layer.work_in(round).ends() + reentry
}

spec fn is_kept_out(plan: Plan, house: House, hour: Int) -> Bool {
  any layer in plan.layers {
    layer.house == house.id
      and any round in 0..=layer.last_round() { keeps_out_at(layer, plan.waits, round, hour) }
  }
}

spec fn is_caught(plan: Plan, house: House, reached: Hour, hour: Int) -> Bool {
  hour >= reached and is_kept_out(plan, house, hour) and not house.is_empty_at(hour)
}

fn recorded_closures(plan: Plan, house: House) -> List<Span> {
  claim every hour: Int { includes(result, hour) == is_kept_out(plan, house, hour) }
  claim every span in result { span.from < span.to }

  var spans = List<Span>()
  for layer in plan.layers {
    if layer.house == house.id { spans.append(closures_by(layer, plan.waits)) }
  }

  spans
}

fn closures_by(layer: Layer, waits: Waits) -> List<Span> {
  claim every hour: Int {
    includes(result, hour)
      == any round in 0..=layer.last_round() { keeps_out_at(layer, waits, round, hour) }
  }

  claim every span in result { span.from < span.to }

  var spans = List<Span>()
  for round in 0..=layer.last_round() {
    if record_of(layer, :work, round) is none { continue }
    if layer.keeps_out(waits, layer.work_in(round)) is some(span) { spans.push(span) }
  }

  spans
}

fn hours_caught(plan: Plan, house: House, reached: Hour) -> Set<Int> {
  claim every hour: Int { result.has(hour) == is_caught(plan, house, reached, hour) }

  var caught = Set<Int>()
  spans = recorded_closures(plan, house)
  for done, span in spans {
    for hour in max(span.from, reached)..span.to {
      invariant every other: Int {
        is_done = includes(spans[..done], other) or span.from <= other < min(hour, span.to)
        caught.has(other) == (is_done and other >= reached and not house.is_empty_at(other))
      }

      if not house.is_empty_at(hour) { caught.add(hour) }
    }
  }

  caught
}

// When the last of a house's recorded jobs lets the residents back, if it needs a notice.
pub fn notice_for(plan: Plan, house: House, reached: Hour) -> Hour? {
  claim (result is not none) == any hour: Int { is_caught(plan, house, reached, hour) }
  claim if result is some(back) {
    is_kept_out(plan, house, back - 1) and every hour: Int {
      if hour >= back { not is_kept_out(plan, house, hour) }
    }
  }

  if hours_caught(plan, house, reached).is_empty() { return none }
  recorded_closures(plan, house).map(span => span.to).max()
}

// The houses in which a change has added an hour that calls for a notice.
pub fn newly_caught(before: Plan, after: Plan, reached: Hour) -> List<House> {
  claim every house: House {
    result.has(house)
      == (after.houses.has(house) and any hour: Int {
        is_caught(after, house, reached, hour)
          and not (before.house(house.id) is some(was) and is_caught(before, was, reached, hour))
      })
  }

  after.houses.filter(house => gains_an_hour(before, after, house, reached))
}

fn gains_an_hour(before: Plan, after: Plan, house: House, reached: Hour) -> Bool {
  known = before.house(house.id).map(was => hours_caught(before, was, reached)) else Set<Int>()
  hours_caught(after, house, reached).any(hour => not known.has(hour))
}

// Whether the page may say "No clashes". `jobs` is the plan's review.
pub fn is_all_clear(plan: Plan, jobs: [Reviewed], reached: Hour) -> Bool {
  claim result
    == (every job in jobs { not job.has_clash() } and every house in plan.houses {
      every hour: Int { not is_caught(plan, house, reached, hour) }
    })

  // The harm: it's never said while residents are, or will be, at home in a closed house.
  claim if result and jobs == review(plan) {
    every house in plan.houses {
      every hour: Hour {
        if hour >= reached and is_unsafe(plan, house, hour) { house.is_empty_at(hour) }
      }
    }
  }

  not jobs.any(job => job.has_clash())
    and plan.houses.all(house => notice_for(plan, house, reached) is none)
}
