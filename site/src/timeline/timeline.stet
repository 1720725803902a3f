// The two weeks, with a lane for each attic, wall and crawl space.
import ../calendar
import ../desk
import ../rules/hours { Span, day_starts, is_working_hour, slots_per_day }
import ../rules/materials { Zone }
import ../rules/plan { House }
import ./alongside { Residents, Shared }
import ./lane { Lane }
import ./stretch { Line, Stretch }

pub view Timeline() {
  <section class="timeline" aria-label="Timeline">
    <div class="sheet">
      <Backdrop/>
      <Ruler/>
      for house in desk.shown.houses { <HouseLanes house={house}/> }
      <Shared/>
    </div>
  </section>
}

view Backdrop() {
  <div class="backdrop">
    for midnight in desk.fortnight.days() {
      from = midnight + day_starts
      if is_working_hour(from) {
        <Stretch class="workday" span={Span { from, to: from + slots_per_day }}></Stretch>
      }
    }
  </div>
}

view Ruler() {
  <div class="ruler">
    <Line>
      view name() { "" }
      for midnight in desk.fortnight.days() {
        <Stretch class="day" span={Span { from: midnight, to: midnight + 24 }}>
          if is_working_hour(midnight + day_starts) {
            {calendar.short_day(midnight)}
          } else {
            <small>{calendar.weekday(midnight).first_bytes(2)}</small>
          }
        </Stretch>
      }
    </Line>
  </div>
}

view HouseLanes(house: House) {
  <div class="house" role="group" aria-label={house.name}>
    <Line class="heading">
      view name() { <strong>{house.name}</strong> }
      <Residents house={house}/>
    </Line>
    for zone in Zone.all { <Lane house={house.id} zone={zone}/> }
  </div>
}
