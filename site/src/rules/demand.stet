// When the crews, the machine and the inspector are wanted, and when residents have to be out.
import ./hours { Booking, Span }
import ./materials { Crew }
import ./plan { House, Plan }

pub fn of_crew(plan: Plan, crew: Crew) -> List<Booking> {
  plan.layers.filter(layer => layer.crew == crew).map(layer => layer.work)
}

pub fn of_blower(plan: Plan) -> List<Booking> {
  plan.layers.filter(layer => layer.material.needs_blower()).map(layer => layer.work)
}

pub fn of_inspector(plan: Plan) -> List<Booking> {
  plan.layers.filter_map(layer => layer.inspection)
}

pub fn double_booked(bookings: [Booking]) -> List<Booking> {
  var doubled = List<Booking>()
  for i, booking in bookings {
    doubled.append(bookings[..i].filter_map(other => booking.shared_with(other)))
  }

  doubled
}

pub fn must_be_away(plan: Plan, house: House) -> List<Span> {
  plan.layers
    .filter(layer => layer.house == house.id)
    .filter_map(layer => layer.keeps_out(plan.waits))
}

// The runs of hours in which the residents must be away, and haven't agreed to be.
pub fn caught_at_home(plan: Plan, house: House) -> List<Span> {
  var runs = List<Span>()
  for needed in must_be_away(plan, house) {
    for hour in needed.from..needed.to {
      if house.is_empty_at(hour) { continue }
      if runs.last()?.to == hour {
        runs[runs.size - 1].to = hour + 1
      } else {
        runs.push(Span { from: hour, to: hour + 1 })
      }
    }
  }

  runs
}

test "residents who leave late and come back early are caught at both ends" {
  var foamed = Plan(0)
  house = foamed.add_house("A")
  _ = foamed.add_layer(house, :crawl, :foam, Booking { start: 0, labor: 4 })
  foamed.add_absence(house, Span { from: 10, to: 30 })
  expect caught_at_home(foamed, foamed.houses[0])
    == [Span { from: 8, to: 10 }, Span { from: 30, to: 36 }]
}
