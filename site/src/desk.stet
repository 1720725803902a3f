// What the coordinator is looking at. None of this is saved.
import ./rules/confirming { due_jobs }
import ./rules/hours { Booking, Hour, Slot, hour_of, is_working_hour }
import ./rules/job { Job }
import ./rules/offers { first_open_slot, first_slot_to_offer }
import ./rules/plan { House, Plan }
import ./rules/review { Reviewed, review }
import ./store
import ./timeline/axis { Axis }
import ./wall_clock { Reading }

// A job that's being dragged, and where it would land.
pub data Held { job: Job, booking: Booking }

// These may name things that have since been removed, so the page reads the live values below.
var chosen_house: Int? = none
var chosen_job: Job? = none
var chosen_hour: Int = wall_clock.last_read.next_hour

pub var is_playing = false
pub var held: Held? = none

pub live shown: Plan = as_if_dropped(store.saved, @held)
pub live jobs = review(@shown)
pub live clashing = @jobs.filter(it => it.has_clash()).sorted_by(it => it.booking.start)
pub live due = due_jobs(@jobs, wall_clock.last_read.reached)
pub live fortnight = Axis.from_week(@shown.first_week)
pub live cursor: Hour = @chosen_hour.clamp(@fortnight.first_hour, @fortnight.last_hour())
pub live selected: Reviewed? = @jobs.first_where(it => it.job == @chosen_job)

pub live house: House? =
  @shown.houses.first_where(it => it.id == @chosen_house) else @shown.houses.first()

fn as_if_dropped(take saved: Plan, carried: Held?) -> Plan {
  // Another tab may record the job while it's held. It then stays put, and the drop is refused.
  if carried is some(move) {
    saved.rebook(move.job, move.booking) catch _ {}
  }

  saved
}

// Where new work may begin.
pub fn first_open(time: Reading) -> Slot { first_open_slot(@shown, time.next_hour) }

// Where the search for a job's offer begins.
pub fn offers_from(job: Reviewed, time: Reading) -> Slot {
  first_slot_to_offer(@shown, job.booking, time.next_hour)
}

pub fn hold(job: Job, booking: Booking) {
  @held = Held { job, booking }
  select(job)
}

pub fn let_go() {
  if @held.take() is some(was) { select(was.job) }
}

pub fn show_house(id: Int) { @chosen_house = id }

pub fn move_cursor(hour: Int) {
  @is_playing = false
  @chosen_hour = hour
}

// Selects a job, and shows its house when the job is half done.
pub fn select(job: Job) {
  booking = @shown.booking(job) else return
  @chosen_job = job
  @chosen_house = @shown.layer(job.layer)?.house
  move_cursor(hour_of(booking.start + (booking.labor - 1) / 2) + 1)
}

pub fn toggle_playing() {
  if @cursor == @fortnight.last_hour() { @chosen_hour = @fortnight.first_hour }
  @is_playing = not @is_playing
}

task play {
  run while @is_playing

  while @cursor < @fortnight.last_hour() {
    await sleep(if is_working_hour(@cursor) { 200ms } else { 40ms })
    @chosen_hour = @cursor + 1
  }

  @is_playing = false
}

task open_on_a_clash {
  if @jobs.first_where(it => it.has_clash()) is some(first) { select(first.job) }
}
