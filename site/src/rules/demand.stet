// When the crews, the machine and the inspector are wanted, and when residents have to be out.
import ./hours { Booking, Span }
import ./materials { Crew }
import ./plan { House, Plan }

pub fn of_crew(plan: Plan, crew: Crew) -> List<Booking> {
  plan.layers.flat_map(
    layer => layer.rounds().filter(it => layer.crew_in(it) == crew).map(it => layer.work_in(it))
  )
}

pub fn of_blower(plan: Plan) -> List<Booking> {
  plan.layers
    .filter(layer => layer.material.needs_blower())
    .flat_map(layer => layer.rounds().map(it => layer.work_in(it)))
}

pub fn of_inspector(plan: Plan) -> List<Booking> {
  plan.layers.flat_map(layer => layer.rounds().filter_map(it => layer.visit_in(it)))
}

spec fn takes(booking: Booking, slot: Int) -> Bool {
  booking.start <= slot < booking.start + booking.labor
}

pub fn double_booked(bookings: [Booking]) -> List<Booking> {
  // A working hour is marked exactly when two of the bookings take it.
  claim every slot: Int {
    is_taken_twice = any j in 0..bookings.size {
      any i in 0..j { takes(bookings[i], slot) and takes(bookings[j], slot) }
    }

    is_taken_twice == any marked in result { takes(marked, slot) }
  }

  var doubled = List<Booking>()
  for i, booking in bookings {
    doubled.append(bookings[..i].filter_map(other => booking.shared_with(other)))
  }

  doubled
}

// Some layer of this house is going in or being repaired at this hour, or its re-entry time isn't
// up.
pub spec fn is_unsafe(plan: Plan, house: House, hour: Int) -> Bool {
  any layer in plan.layers {
    layer.house == house.id
      and plan.waits.after(layer.material).reentry is some(reentry)
      and any round in 0..=layer.last_round() {
        layer.work_in(round).begins() <= hour < layer.work_in(round).ends() + reentry
      }
  }
}

pub spec fn includes(spans: [Span], hour: Int) -> Bool {
  any span in spans { span.from <= hour < span.to }
}

pub fn must_be_away(plan: Plan, house: House) -> List<Span> {
  claim every hour: Int { includes(result, hour) == is_unsafe(plan, house, hour) }

  var spans = List<Span>()
  for layer in plan.layers {
    if layer.house != house.id { continue }
    for round in 0..=layer.last_round() {
      if layer.keeps_out(plan.waits, layer.work_in(round)) is some(span) { spans.push(span) }
    }
  }

  spans
}

// The runs of hours in which the residents must be away, and haven't agreed to be.
pub fn caught_at_home(plan: Plan, house: House) -> List<Span> {
  claim every hour: Int {
    includes(result, hour) == (is_unsafe(plan, house, hour) and not includes(house.away, hour))
  }

  var runs = List<Span>()
  unsafe_spans = must_be_away(plan, house)
  for done, needed in unsafe_spans {
    for hour in needed.from..needed.to {
      invariant every run in runs { run.from <= run.to }
      invariant every other: Int {
        is_done = includes(unsafe_spans[..done], other) or needed.from <= other < hour
        includes(runs, other) == (is_done and not includes(house.away, other))
      }

      if house.is_empty_at(hour) { continue }
      if runs.last()?.to == hour {
        runs[runs.size - 1].to = hour + 1
      } else {
        runs.push(Span { from: hour, to: hour + 1 })
      }
    }
  }

  runs
}

test "residents who leave late and come back early are caught at both ends" {
  var foamed = Plan(0)
  house = foamed.add_house("A")
  _ = foamed.add_layer(house, :crawl, :foam, Booking { start: 0, labor: 4 })
  foamed.add_absence(house, Span { from: 10, to: 30 })
  expect caught_at_home(foamed, foamed.houses[0])
    == [Span { from: 8, to: 10 }, Span { from: 30, to: 36 }]
}
