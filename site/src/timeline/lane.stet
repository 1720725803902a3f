// One lane of the timeline, with a bar for each job and a tail for each drying period.
import icons { Icon }
import ../calendar
import ../desk
import ../held_keys { HeldKeys }
import ../rules/hours { Booking, Span }
import ../rules/layers { Layer }
import ../rules/materials { Zone }
import ../rules/offers { earliest_clear }
import ../rules/review { Reviewed, buried_by }
import ../store
import ../wall_clock
import ../words
import ./axis { stack }
import ./moving
import ./stretch { Line, Stretch }

const row_pixels = 24

pub view Lane(house: Int, zone: Zone) {
  live jobs = desk.jobs.filter(it => it.layer.house == house and it.layer.zone == zone)
  live rows = stack(@jobs.map(it => it.booking.span()))

  <Line class="lane lane-{zone.name}" style.height="{((@rows.max() else 0) + 1) * row_pixels}px">
    view name() {
      <span class="zone">{zone.label}</span>
      <OutOfSight jobs={@jobs}/>
    }
    if desk.selected is some(job) and @jobs.has(job) and job.has_clash() { <Opening job={job}/> }
    for i, job in @jobs {
      <div class="tier" style.top="{@rows[i] * row_pixels}px" style.height="{row_pixels}px">
        if job.job.part == :work { <Drying layer={job.layer} work={job.booking}/> }
        <Stretch span={job.booking.span()}>
          <HeldKeys on.keydown={moving.nudge(job.job, event)}><Bar job={job}/></HeldKeys>
        </Stretch>
      </div>
    }
  </Line>
}

// Counts the lane's jobs that come before and after the two weeks, and leads to the nearest.
view OutOfSight(jobs: [Reviewed]) {
  earlier = jobs.map(it => it.booking.ends()).filter(hour => hour < desk.fortnight.first_hour)
  later = jobs.map(it => it.booking.begins()).filter(hour => hour > desk.fortnight.last_hour())

  if earlier.max() is some(hour) {
    <Elsewhere
      label={earlier.size.with_noun("earlier job", "earlier jobs")}
      week={calendar.week_of(hour)}
    >
      "‹{earlier.size}"
    </Elsewhere>
  }
  if later.min() is some(hour) {
    <Elsewhere
      label={later.size.with_noun("later job", "later jobs")}
      week={calendar.week_of(hour) - 1}
    >
      "{later.size}›"
    </Elsewhere>
  }
}

view Elsewhere(label: Str, week: Int, children: view()) {
  <button class="elsewhere" aria-label={label} data-tip={label} on.click={store.show_week(week)}>
    children()
  </button>
}

// An outline of where a job that clashes could go.
view Opening(job: Reviewed) {
  from = desk.offers_from(job, wall_clock.last_read)
  slot = earliest_clear(desk.shown, job.at, job.job.part, job.booking.labor, from) else return

  <Stretch
    class="opening"
    span={slot.span()}
    data-tip="Earliest clear slot: {calendar.day_and_time(slot.begins())}"
  ></Stretch>
}

view Drying(layer: Layer, work: Booking) {
  span = layer.dries(desk.shown.waits, work)

  <Stretch
    class="drying"
    span={span}
    data-tip="{layer.material.label} dries {calendar.span(span)}"
  ></Stretch>
}

view Bar(job: Reviewed) {
  live shifts = job.booking.shifts().filter(shift => shift.overlaps(desk.fortnight.span()))
  live longest = @shifts.max_by(shift => shift.to - shift.from)
  live is_held = desk.held?.job == job.job
  live aside = job.record().map(record => " ({record.label})") else ""

  <button
    class="plain bar material-{job.layer.material.name}"
    class.inspection={job.job.part == :inspection}
    class.clashing={job.has_clash()}
    class.buried={job.job.part == :work and buried_by(desk.shown, job.at) is not none}
    class.recorded={job.record() is not none}
    class.held={@is_held}
    class.chosen={desk.selected?.job == job.job}
    aria-label="{words.title(job)}, {words.place(desk.shown, job.layer)}"
    aria-description={job.record()?.label}
    data-tip="{words.title(job)}{@aside}: {calendar.span(job.booking.span())}"
    on.click={desk.select(job.job)}
    on.pointerdown={moving.grab(job.job, event)}
    on.touchmove={if @is_held { event.prevent_default() }}
  >
    whole = desk.fortnight.width(job.booking.span())
    for shift in @shifts key shift.from {
      lead = desk.fortnight.width(Span { from: job.booking.begins(), to: shift.from })
      <span
        class="shift"
        style.left="{lead * 100.0 / whole}%"
        style.width="{desk.fortnight.width(shift) * 100.0 / whole}%"
      >
        if shift == @longest { <BarLabel job={job} hours={shift.to - shift.from}/> }
      </span>
    }
    if job.has_clash() { <span class="flag">"!"</span> }
    if job.record() is some(record) {
      <span class="flag {record.name}">
        <Icon name={if record == :failed { icons.x } else { icons.check }}/>
      </span>
    }
    if @is_held {
      <span class="landing">{calendar.day_and_time(job.booking.begins())}</span>
    }
  </button>
}

view BarLabel(job: Reviewed, hours: Int) {
  // An hour has room for a little under two letters.
  word = if job.job.round == 0 { job.layer.material.short } else { "Fix" }

  match job.job.part {
    :work if word.size < 2 * hours => "{word}"
    :work => "{word.first_bytes(1)}"
    :inspection => <Icon name={icons.clipboard_check}/>
  }
}
