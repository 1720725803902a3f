// The plan as it's saved in this browser, and its earlier versions.
import storage
import extra/undo
import widgets/toasts
import ./rules/hours { Week }
import ./rules/plan { Plan }
import ./sample
import ./wall_clock

// The text of the last save that couldn't be read. The slot keeps it here once it has saved over
// it.
pub var unread_save: Text? = Storage.get(:local, "plan.unread")

pub const most_undo_steps = 200

var history = undo.History<Plan>.new(max_steps: most_undo_steps)
var is_step_open = false
var is_joining = false
var last_saved_here: Plan? = none

live slot = storage.slot(
  "plan",
  sample.plan(wall_clock.last_read.next_week()),
  on.outside_change: forget_stale_history(),
)

pub live saved: Plan = @slot.value
pub live can_undo = @history.can_undo()
pub live can_redo = @history.can_redo()

// Each change is a step of Undo, unless it's made inside `join_open_step`.
pub fn change<E>(make_change: fn(edit Plan) fails E) {
  update(newest => {
    if @is_joining and @is_step_open { return make_change(edit newest) }
    @history.change(edit newest, make_change)
    @is_step_open = newest != @saved
  })
}

// These two are for held_keys.stet. A change joins the newest step, unless that has been closed.
pub fn join_open_step(make_changes: fn()) {
  @is_joining = true
  make_changes()
  @is_joining = false
}

pub fn close_step() { @is_step_open = false }

// Makes this the first of the two weeks, unless it's off the end of the calendar. That's saved, but
// isn't a step for Undo.
pub fn show_week(week: Int) {
  first = Week.of(week) else return
  update(newest => newest.show_from(first))
}

pub fn start_over() {
  week = wall_clock.read_afresh().next_week()
  change(newest => newest = sample.plan(week))
}

pub fn restore(opened: Plan) { change(newest => newest = opened) }

pub fn undo_change() {
  close_step()
  update(newest => { _ = @history.undo(edit newest) })
}

pub fn redo_change() {
  update(newest => { _ = @history.redo(edit newest) })
}

// Takes in any change of another tab's that this one hasn't yet heard of.
pub fn read_again() {
  @slot.read_again()
  forget_stale_history()
}

fn update<E>(step: fn(edit Plan) fails E) {
  read_again()
  var newest = copy @slot.value
  step(edit newest)
  @slot.set(newest)
  @last_saved_here = newest
}

// Once another tab has changed more than the weeks shown, an Undo here would erase its work.
fn forget_stale_history() {
  if @last_saved_here is some(own) and not own.is_same_but_for_weeks(@saved) {
    @history.clear()
    close_step()
  }
}

task warn_of_a_damaged_save {
  run while @slot.is_unreadable

  @unread_save = Storage.get(:local, "plan")
  offer_unread_save()
}

// This is an action so that its notice outlasts the next save, which stops the task.
action offer_unread_save() {
  restart if running

  is_wanted = await toasts.show_with_button(
    "Your saved plan couldn't be read, so these are the sample houses.",
    "Download its text",
    kind: :error,
    duration: 0s,
  )
  if is_wanted { download_unread_save() }
}

pub fn download_unread_save() {
  text = @unread_save else return
  Files.download(Files.from_bytes("unreadable-plan.txt", "text/plain", text))
}
