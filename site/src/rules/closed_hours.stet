// The hours in which a house is closed, and those in which that catches its residents at home.
import ./hours { Hour, Span, includes }
import ./job { record_of }
import ./plan { House, Plan }

// Which work is counted, with repairs as work. The timeline and the cutaway draw all of it. A
// notice is only for recorded work, since the rest has a clash to say the same.
pub type Counted = all_work | recorded_work

// Some work on this house that's counted has begun by this hour, and its re-entry time isn't up.
pub spec fn is_closed(plan: Plan, house: House, by: Counted, hour: Int) -> Bool {
  any layer in plan.layers {
    layer.house == house.id
      and plan.waits.after(layer.material).reentry is some(reentry)
      and any round in 0..=layer.last_round() {
        (by == :all_work or record_of(layer, :work, round) is not none)
          and layer.work_in(round).begins() <= hour < layer.work_in(round).ends() + reentry
      }
  }
}

// The house is closed at this hour, and its residents haven't agreed to be away.
pub spec fn is_caught(plan: Plan, house: House, by: Counted, hour: Int) -> Bool {
  is_closed(plan, house, by, hour) and not includes(house.away, hour)
}

// There's a span for each job that closes the house, so they may overlap.
pub fn closed_spans(plan: Plan, house: House, by: Counted) -> List<Span> {
  claim every hour: Int { includes(result, hour) == is_closed(plan, house, by, hour) }
  claim every span in result { span.from < span.to }

  var spans = List<Span>()
  for layer in plan.layers {
    if layer.house != house.id { continue }
    for round in 0..=layer.last_round() {
      if by == :recorded_work and record_of(layer, :work, round) is none { continue }
      if layer.keeps_out(plan.waits, layer.work_in(round)) is some(span) { spans.push(span) }
    }
  }

  spans
}

// The runs of hours in which the residents are caught, leaving out the hours before `from`.
pub fn caught_spans(plan: Plan, house: House, by: Counted, from: Hour = 0) -> List<Span> {
  claim every hour: Int {
    includes(result, hour) == (hour >= from and is_caught(plan, house, by, hour))
  }

  claim every run in result { run.from < run.to }

  var runs = List<Span>()
  spans = closed_spans(plan, house, by)
  for done, span in spans {
    for hour in max(span.from, from)..span.to {
      invariant every run in runs { run.from < run.to }
      invariant every other: Int {
        is_done = includes(spans[..done], other) or span.from <= other < min(hour, span.to)
        includes(runs, other) == (is_done and other >= from and not includes(house.away, other))
      }

      if house.is_empty_at(hour) { continue }
      if runs.last()?.to == hour {
        runs[runs.size - 1].to = hour + 1
      } else {
        runs.push(Span { from: hour, to: hour + 1 })
      }
    }
  }

  runs
}
