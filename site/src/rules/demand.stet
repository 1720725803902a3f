// When the crews, the machine and the inspector are wanted.
import ./hours { Booking }
import ./materials { Crew }
import ./plan { Plan }

pub fn of_crew(plan: Plan, crew: Crew) -> List<Booking> {
  plan.layers.flat_map(
    layer => layer.rounds().filter(it => layer.crew_in(it) == crew).map(it => layer.work_in(it))
  )
}

pub fn of_blower(plan: Plan) -> List<Booking> {
  plan.layers
    .filter(layer => layer.material.needs_blower())
    .flat_map(layer => layer.rounds().map(it => layer.work_in(it)))
}

pub fn of_inspector(plan: Plan) -> List<Booking> {
  plan.layers.flat_map(layer => layer.rounds().filter_map(it => layer.visit_in(it)))
}

spec fn takes(booking: Booking, slot: Int) -> Bool {
  booking.start <= slot < booking.start + booking.labor
}

pub fn double_booked(bookings: [Booking]) -> List<Booking> {
  // A working hour is marked exactly when two of the bookings take it.
  claim every slot: Int {
    is_taken_twice = any j in 0..bookings.size {
      any i in 0..j { takes(bookings[i], slot) and takes(bookings[j], slot) }
    }

    is_taken_twice == any marked in result { takes(marked, slot) }
  }

  var doubled = List<Booking>()
  for i, booking in bookings {
    doubled.append(bookings[..i].filter_map(other => booking.shared_with(other)))
  }

  doubled
}
