// The fields of the selected job, which do all that dragging does and a little more.
import ../calendar
import ../desk
import ../edits
import ../held_keys { HeldKeys, as_part_of_the_press }
import ../rules/hours { Booking, hour_of, slots_per_day, slots_per_week }
import ../rules/materials { Crew }
import ../rules/review { Reviewed }
import ../store
import ../timeline/axis { slots_shown }

pub view JobFields(job: Reviewed) {
  live slot_of_day: Int = job.booking.start % slots_per_day
  live morning: Int = job.booking.start - @slot_of_day

  fn rebook(booking: Booking) { as_part_of_the_press(() => edits.rebook(job.job, booking)) }

  fn assign(crew: Crew) {
    as_part_of_the_press(() => {
      edits.make(plan => plan.assign(job.layer.id, crew, round: job.job.round), subject: job.job)
    })
  }

  fn move_to(start: Int) { rebook(Booking { ..job.booking, start }) }

  fn show_its_week() {
    store.show_week(job.booking.start / slots_per_week)
    desk.select(job.job)
  }

  // An arrow that's held in a field changes it at each repeat.
  <HeldKeys class="fields">
    <select aria-label="Day" value={@morning} on.change={move_to(value + @slot_of_day)}>
      for slot in mornings_with(@morning) {
        <option value={slot}>{calendar.day(hour_of(slot))}</option>
      }
    </select>
    <select aria-label="Start" value={@slot_of_day} on.change={move_to(@morning + value)}>
      for slot in 0..slots_per_day {
        <option value={slot}>{calendar.time_of_day(hour_of(slot))}</option>
      }
    </select>
    <select
      aria-label="Working hours"
      value={job.booking.labor}
      on.change={rebook(Booking { ..job.booking, labor: value })}
    >
      for labor in 1..=slots_per_week { <option value={labor}>"{labor} h"</option> }
    </select>
    if job.job.part == :work {
      <select aria-label="Crew" value={job.crew()} on.change={assign(value)}>
        for crew in Crew.all { <option value={crew.name}>{crew.label}</option> }
      </select>
    }
    if not job.booking.span().overlaps(desk.fortnight.span()) {
      <button class="small" on.click={show_its_week()}>"Show its week"</button>
    }
  </HeldKeys>
}

// The first slot of each working day that's shown, and of the job's own day if that isn't.
fn mornings_with(own: Int) -> List<Int> {
  var mornings = List.filled_by(
    slots_shown / slots_per_day,
    day => desk.fortnight.first_slot + day * slots_per_day,
  )
  if not mornings.has(own) { mornings.push(own) }
  mornings.sorted()
}
