// Moving a job along its lane, by dragging or with the arrow keys. While a job is held, the whole
// page shows the plan as it would be, and nothing is saved until it's dropped.
import page
import extra/sortable/dragging
import ../desk
import ../edits
import ../held_keys
import ../rules/hours { Booking, slots_before, slots_per_day }
import ../rules/job { Job }
import ../store

var grabbed_slot = 0

live drag = dragging.drag<Job>(
  on.lift: lift(value),
  on.follow: if desk.held is some(held) { carry(held.job) },
  on.drop: put_down(),
  on.cancel: desk.let_go(),
)

pub fn grab(job: Job, event: PointerEvent) {
  if @drag.begin(job, event.handle) { @grabbed_slot = slot_under(event.client_x) }
}

fn slot_under(client_x: F64) -> Int {
  days = page.rect("#days") else panic("the timeline always has its days")
  slots_before(desk.fortnight.nearest_hour((client_x - days.x) * 100.0 / days.width))
}

fn lift(job: Job) {
  record = store.saved.record(job) else return carry(job)
  desk.select(job)
  edits.refuse(:closed_off(record))
}

fn carry(job: Job) {
  saved = store.saved.booking(job) else return
  desk.hold(job, desk.fortnight.shift(saved, slot_under(@drag.pointer.x) - @grabbed_slot))
}

fn put_down() {
  held = copy (desk.held else return)
  desk.let_go()
  edits.rebook(held.job, held.booking)
}

pub fn put_back() {
  @drag.stop()
  desk.let_go()
}

// An arrow moves a job by a working hour, or with Shift by a working day.
pub fn nudge(job: Job, event: KeyEvent) {
  direction = match event.key {
    "ArrowLeft" => -1
    "ArrowRight" => 1
    else => return
  }

  held_keys.as_part_of_the_press(() => {
    if desk.held is not none or event.alt or event.ctrl or event.meta { return }
    event.prevent_default()
    saved = store.saved.booking(job) else return
    slots = direction * if event.shift { slots_per_day } else { 1 }
    edits.rebook(job, desk.fortnight.shift(saved, slots))
  })
}
