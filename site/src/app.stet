import widgets/dialog
import widgets/shortcuts
import widgets/toasts
import widgets/tooltips
import ./commands
import ./desk
import ./dialogs/help
import ./dialogs/house_editor { HouseEditor }
import ./edits
import ./house/panel { HousePanel, NoHouses }
import ./jobs/clash_list { ClashList }
import ./questions
import ./rules/hours { Hour, Slot, hour_of }
import ./rules/new_work
import ./rules/offers
import ./rules/plan { Plan }
import ./rules/postponement { Postponement }
import ./sample
import ./store
import ./timeline/legend { Legend }
import ./timeline/timeline { Timeline }
import ./toolbar { Toolbar }
import ./wall_clock { BrowserClock, WallClock }

with WallClock = BrowserClock {}

// No handler edits the plan without looking for the jobs that it has upset, except to show other
// weeks, start over, open a copy, undo or redo.
claim never uses store.update except [
  store.change,
  store.show_week,
  store.undo_change,
  store.redo_change,
]

claim never uses store.change except [edits.make, store.start_over, store.restore]

// Starting over loses the waits too, so only the button that says "Replace my plan" does it.
claim never uses store.start_over except [help.replace_plan]

// No house is removed, no work put off and no plan replaced, until she has said a yes that counts.
claim before Plan.remove_house(_, _) {
  dialog.confirm returned true and questions.ask returned true
}

claim before Plan.put_off(_) { dialog.confirm returned true and questions.ask returned true }
claim before store.start_over() { dialog.confirm returned true and questions.ask returned true }
claim before store.restore(_) { dialog.confirm returned true and questions.ask returned true }

// The work that's put off is the work that was counted for her question.
claim before Plan.put_off(_, postponement) { Postponement.jobs_to_move(postponement, _) returned _ }

// Every question goes through the one function that ties a yes to the plan that it was about.
claim never uses dialog.confirm except [questions.ask]

// No offer is taken and no new job booked in the past, and no job is recorded before it ends, by a
// reading of the clock that was taken for that very act.
claim before edits.book_offer(_, offer) {
  any wall_clock.read_afresh returned time { is_to_come(offer.booking.start, time.next_hour) }
}

claim before new_work.add_layer(from: from) {
  any wall_clock.read_afresh returned time { is_to_come(from, time.next_hour) }
}

claim before new_work.require_inspection(from: from) {
  any wall_clock.read_afresh returned time { is_to_come(from, time.next_hour) }
}

claim before new_work.record_failure(reached: reached, from: from) {
  any wall_clock.read_afresh returned time {
    is_to_come(from, time.next_hour) and reached == time.reached
  }
}

claim before Plan.confirm(reached: reached) {
  any wall_clock.read_afresh returned time { reached <= time.reached }
}

spec fn is_to_come(slot: Slot, next_hour: Hour) -> Bool { hour_of(slot) >= next_hour }

// Only `edits.rebook` uses this on a saved job. The others book a new one, or work on a copy.
claim never uses Plan.rebook except [
  edits.rebook,
  new_work.add_layer,
  new_work.record_failure,
  offers.offer_for,
  desk.as_if_dropped,
]

// Nor can a handler move an inspection by setting it again. These book a new one, or drop one.
claim never uses Plan.set_inspection except [
  new_work.require_inspection,
  sample.add_houses,
  Plan.drop_inspection,
]

// A failure is only recorded along with finding slots for its repair and its new visit.
claim never uses Plan.fail_inspection except [new_work.record_failure]

view Page() {
  var listener = shortcuts.Listener()

  <div
    class="planner"
    on.keydown={if @listener.press(event, commands.all) is some(id) { commands.run(id) }}
  >
    <Toolbar/>
    <main>
      if desk.house is some(house) { <HousePanel house={house}/> } else { <NoHouses/> }
      <ClashList/>
      <Timeline/>
    </main>
    <Legend/>
    <HouseEditor/>
    <dialog.ConfirmDialog/>
    <toasts.ToastList/>
    if desk.held is none { <tooltips.Tooltips/> }
  </div>
}
