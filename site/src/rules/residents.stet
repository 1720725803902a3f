// The notices and warnings about residents. Work with no record says by a clash that they'd be at
// home in a closed house, but recorded work has none, so its house gets a notice.
import ./closed_hours { caught_spans, closed_spans, is_caught, is_closed }
import ./hours { Hour, Span, includes }
import ./plan { House, Plan }
import ./review { Reviewed, review }

spec fn calls_for_notice(plan: Plan, house: House, reached: Hour, hour: Int) -> Bool {
  hour >= reached and is_caught(plan, house, :recorded_work, hour)
}

fn notice_spans(plan: Plan, house: House, reached: Hour) -> List<Span> {
  claim every hour: Int {
    includes(result, hour) == calls_for_notice(plan, house, reached, hour)
  }

  claim every span in result { span.from < span.to }

  caught_spans(plan, house, :recorded_work, from: reached)
}

// When the last of a house's recorded jobs lets the residents back, if it needs a notice.
pub fn notice_for(plan: Plan, house: House, reached: Hour) -> Hour? {
  claim (result is not none) == any hour: Int { calls_for_notice(plan, house, reached, hour) }
  claim if result is some(back) {
    is_closed(plan, house, :recorded_work, back - 1) and every hour: Int {
      if hour >= back { not is_closed(plan, house, :recorded_work, hour) }
    }
  }

  spans = notice_spans(plan, house, reached)
  if spans.is_empty() { return none }
  prove includes(spans, spans[0].from)
  closed_spans(plan, house, :recorded_work).map(span => span.to).max()
}

// The houses in which a change has added an hour that calls for a notice.
pub fn newly_caught(before: Plan, after: Plan, reached: Hour) -> List<House> {
  claim every house: House {
    result.has(house)
      == (after.houses.has(house) and any hour: Int {
        calls_for_notice(after, house, reached, hour)
          and not (before.house(house.id) is some(was)
            and calls_for_notice(before, was, reached, hour))
      })
  }

  after.houses.filter(house => gains_an_hour(before, after, house, reached))
}

fn gains_an_hour(before: Plan, after: Plan, house: House, reached: Hour) -> Bool {
  known = before.house(house.id).map(was => notice_spans(before, was, reached)) else List<Span>()
  has_hour_outside(notice_spans(after, house, reached), known)
}

fn has_hour_outside(spans: [Span], others: [Span]) -> Bool {
  claim result == any hour: Int { includes(spans, hour) and not includes(others, hour) }

  for span in spans {
    for hour in span.from..span.to {
      if others.any(other => other.has(hour)) { continue }
      prove includes(spans, hour) and not includes(others, hour)
      return true
    }
  }

  false
}

// Whether the page may say "No clashes". `jobs` is the plan's review.
pub fn is_all_clear(plan: Plan, jobs: [Reviewed], reached: Hour) -> Bool {
  claim result
    == (every job in jobs { not job.has_clash() } and every house in plan.houses {
      every hour: Int { not calls_for_notice(plan, house, reached, hour) }
    })

  // The harm: it's never said while residents are, or will be, at home in a closed house.
  claim if result and jobs == review(plan) {
    every house in plan.houses {
      every hour: Hour {
        if hour >= reached and is_closed(plan, house, :all_work, hour) { house.is_empty_at(hour) }
      }
    }
  }

  not jobs.any(job => job.has_clash())
    and plan.houses.all(house => notice_for(plan, house, reached) is none)
}
