// The two weeks, with a lane for each attic, wall and crawl space.
import ../calendar
import ../desk
import ../rules/hours { Span, day_starts, is_working_hour, slots_per_day }
import ../rules/materials { Zone }
import ../rules/plan { House }
import ../rules/review { Reviewed }
import ../wall_clock
import ./alongside { Residents, Shared }
import ./lane { Lane }
import ./stretch { Line, Stretch }

pub view Timeline() {
  <section class="timeline" aria-label="Timeline">
    <div class="sheet">
      <Backdrop/>
      <Ruler/>
      for house in desk.shown.houses {
        if not is_put_away(desk.jobs, house.id, desk.fortnight.span()) {
          <HouseLanes house={house}/>
        }
      }
      <div class="pinned"><Backdrop/><Shared/><Cursor/></div>
      <Cursor/>
    </div>
  </section>
}

// Whether a house has jobs, and they're all recorded and outside these hours. It then has no
// lanes.
fn is_put_away(jobs: [Reviewed], house: Int, shown: Span) -> Bool {
  own = jobs.filter(it => it.layer.house == house)
  not own.is_empty()
    and own.all(it => it.record() is not none and not it.booking.span().overlaps(shown))
}

view Cursor() {
  <div class="overlay">
    <div class="cursor" style.left="{desk.fortnight.percent(desk.cursor)}%"></div>
  </div>
}

view Backdrop() {
  <div class="backdrop">
    for midnight in desk.fortnight.days() {
      from = midnight + day_starts
      if is_working_hour(from) {
        <Stretch class="workday" span={Span { from, to: from + slots_per_day }}></Stretch>
      }
    }
    <Stretch class="past" span={Span { from: 0, to: wall_clock.last_read.next_hour }}></Stretch>
  </div>
}

view Ruler() {
  var is_scrubbing = false

  fn scrub(event: PointerEvent) {
    if @is_scrubbing {
      desk.move_cursor(desk.fortnight.nearest_hour(event.x * 100.0 / event.width))
    }
  }

  <Line class="ruler">
    view name() { "" }
    <div
      id="days"
      on.pointerdown={
        @is_scrubbing = event.button == 0
        scrub(event)
      }
      on.pointermove={scrub(event)}
      on.pointerup={@is_scrubbing = false}
      on.pointercancel={@is_scrubbing = false}
    >
      for midnight in desk.fortnight.days() { <Day midnight={midnight}/> }
      <div class="handle" style.left="{desk.fortnight.percent(desk.cursor).clamp(1.8, 97.6)}%">
        {calendar.time_of_day(desk.cursor)}
      </div>
    </div>
  </Line>
}

view Day(midnight: Int) {
  <Stretch class="day" span={Span { from: midnight, to: midnight + 24 }}>
    if is_working_hour(midnight + day_starts) {
      {calendar.short_day(midnight)}
    } else {
      <small>{calendar.weekday(midnight).first_bytes(2)}</small>
    }
  </Stretch>
}

view HouseLanes(house: House) {
  <div
    class="house"
    class.current={desk.house?.id == house.id}
    role="group"
    aria-label={house.name}
  >
    <Line class="heading">
      view name() {
        <button class="plain" aria-label="Show {house.name}" on.click={desk.show_house(house.id)}>
          {house.name}
        </button>
      }
      <Residents house={house}/>
    </Line>
    for zone in Zone.all { <Lane house={house.id} zone={zone}/> }
  </div>
}
