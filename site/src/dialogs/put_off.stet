// Puts off the work of one house, or of them all, from some day on.
import widgets/dialog
import ../calendar
import ../desk
import ../edits
import ../questions
import ../rules/hours { day_starts, is_working_hour }
import ../rules/postponement { DaysLost, Postponement, most_days_lost }
import ../store

pub view PutOff(on.close) {
  var chosen_hour: Int = desk.cursor
  var days: DaysLost = 1
  var chosen_house: Int? = desk.house?.id

  // Another tab may show other weeks, or remove the house, while this is open.
  live weekdays = desk.fortnight.days().filter(day => is_working_hour(day + day_starts))
  live from = @weekdays.last_where(day => day <= @chosen_hour) else desk.fortnight.first_hour
  live house: Int? = if @chosen_house is some(id) and not store.saved.has_house(id) {
    desk.house?.id
  } else {
    @chosen_house
  }

  live postponement = Postponement { from: @from, days: @days, house: @house }
  live has_none = @postponement.jobs_to_move(store.saved) == 0

  action submit() {
    skip if running

    if await ask_and_move(@postponement) { await on.close() }
  }

  <dialog.Dialog aria-label="Put work off" on.close={on.close()}>
    <h2>"Put work off"</h2>
    <p class="muted">"Jobs that begin on or after this day move later, to the same time of day."</p>
    <form on.submit={submit()}>
      <label>
        "From"
        <select value={@from} on.change={@chosen_hour = value}>
          for day in @weekdays { <option value={day}>{calendar.day(day)}</option> }
        </select>
      </label>
      <label>
        "By"
        <select value={@days} on.change={@days = value}>
          for count in 1..=most_days_lost { <option value={count}>{working_days(count)}</option> }
        </select>
      </label>
      <label>
        "For"
        <select value={@house} on.change={@chosen_house = value}>
          for each in store.saved.houses { <option value={each.id}>{each.name}</option> }
          <option value="">"All houses"</option>
        </select>
      </label>
      if @has_none {
        <p role="alert">"There's nothing to move {scope(@postponement)}"</p>
      }
      <footer>
        <button type="button" on.click={on.close()}>"Close"</button>
        <button class="primary" disabled={@has_none}>"Continue"</button>
      </footer>
    </form>
  </dialog.Dialog>
}

// Returns whether the jobs were moved.
fn ask_and_move(postponement: Postponement) -> Bool {
  count = postponement.jobs_to_move(store.saved)
  is_sure = await questions.ask(
    "Put off {count.with_noun("job", "jobs")} by {working_days(postponement.days)}?",
    detail: "That's the work {scope(postponement)}",
    accept: "Put off",
  )
  if is_sure { edits.make(plan => plan.put_off(postponement)) }
  is_sure
}

fn working_days(count: Int) -> Text { count.with_noun("working day", "working days") }

// Ends a sentence with where and from when, and then counts the jobs that stay for their records.
fn scope(postponement: Postponement) -> Text {
  place = if postponement.house is some(id) {
    store.saved.house(id)?.name else "that house"
  } else {
    "all houses"
  }

  ending = "at {place}, from {calendar.day(postponement.from)} on."
  recorded =
    desk.jobs.count(it => it.record() is not none and postponement.reaches(it.layer, it.booking))
  if recorded == 0 { return ending }
  "{ending} {recorded.with_noun("recorded job stays where it is", "recorded jobs stay where they are")}."
}
