// The rows that run alongside the lanes, for the residents and for all that the houses share.
import ../calendar
import ../desk
import ../rules/closed_hours { caught_spans, closed_spans }
import ../rules/demand
import ../rules/hours { Booking }
import ../rules/materials { Crew }
import ../rules/plan { House }
import ./stretch { Line, Stretch }

pub view Residents(house: House) {
  for i, span in house.away key i {
    <Stretch
      class="agreed"
      span={span}
      data-tip="Residents will be away {calendar.span(span)}"
    ></Stretch>
  }
  for i, span in closed_spans(desk.shown, house, :all_work) key i {
    <Stretch class="needed" span={span} data-tip="Residents must be away {calendar.span(span)}">
      "Must be away"
    </Stretch>
  }
  for i, span in caught_spans(desk.shown, house, :all_work) key i {
    <Stretch
      class="needed caught"
      span={span}
      data-tip="Residents must be away, but are home {calendar.span(span)}"
    >
      "Still home"
    </Stretch>
  }
}

pub view Shared() {
  <div class="shared" role="group" aria-label="Crews and equipment">
    for crew in Crew.all {
      <Demand label={crew.label} bookings={demand.of_crew(desk.shown, crew)}/>
    }
    <Demand label="Blowing machine" bookings={demand.of_blower(desk.shown)}/>
    <Demand label="Inspector" bookings={demand.of_inspector(desk.shown)}/>
  </div>
}

view Demand(label: Str, bookings: [Booking]) {
  <Line>
    view name() { {label} }
    for i, shift in bookings.flat_map(it => it.shifts()) key i {
      <Stretch class="busy" span={shift} data-tip="{label}: {calendar.span(shift)}"></Stretch>
    }
    for i, shift in demand.double_booked(bookings).flat_map(it => it.shifts()) key i {
      <Stretch class="doubled" span={shift} data-tip="{label} booked twice: {calendar.span(shift)}">
        "2×"
      </Stretch>
    }
  </Line>
}
