import widgets/shortcuts
import widgets/toasts
import ../commands
import ../questions
import ../store
import ./frame { Frame }

// Returns false if she'd rather keep her plan.
pub fn replace_plan() -> Bool {
  is_sure = await questions.ask(
    "Replace your plan with the sample?",
    detail: "Your houses, jobs and waiting times will all be replaced.",
    accept: "Replace",
    is_destructive: true,
  )
  if not is_sure { return false }
  store.start_over()
  toasts.show("These are the sample houses. Undo brings back your plan.")
  true
}

pub view Help(on.close) {
  action start_over() {
    skip if running

    if await replace_plan() { await on.close() }
  }

  <Frame title="How it works" width_in_rem={38} on.close={on.close()}>
    <ul>
      <li>
        "A job is clear only when every layer beneath it is finished, dry and, where required, inspected."
      </li>
      <li>
        "An inspection only counts if its layer is finished and dry when the inspector arrives."
      </li>
      <li>
        "Drying runs through nights and weekends. Labor counts from Monday to Friday, 8 am to 4 pm."
      </li>
      <li>
        "There's one blowing machine and one inspector. Spray foam needs the residents to be away."
      </li>
      <li>
        "While the residents must be away, the house is closed to the inspector, and to work with any other material."
      </li>
      <li>
        "A job with no clash is at risk if its layer gets buried, or would have to be torn out."
      </li>
      <li>
        "Once a job has ended, mark it Finished, Passed or Failed. Until then it's unconfirmed, and what rests on it is on hold."
      </li>
      <li>
        "A failed inspection books a repair and a new visit. A recorded job can't be changed unless you take its record back."
      </li>
      <li>
        "If recorded work still keeps residents out for hours that they haven't agreed to, there's a notice with the clashes."
      </li>
      <li>"Moving a job never moves another. If it makes another clash, you're told."</li>
      <li>
        "If a day is lost, Put work off moves the jobs that begin on or after it by one to five working days, at one house or all. It asks first, and is one step of Undo. Recorded jobs and the residents' agreed hours stay, and the day isn't blocked."
      </li>
    </ul>
    <p>"The left and right arrows move a job's bar by a working hour, or with Shift by a day."</p>
    <p>
      "Undo goes back up to {store.most_undo_steps} steps. One drag is one step, and so is one press of an arrow, however long it's held."
    </p>
    <shortcuts.Sheet commands={commands.all}/>
    <p class="muted">"Your plan is saved in this browser only, so save a copy now and then."</p>
    if store.unread_save is not none {
      <p>
        <button on.click={store.download_unread_save()}>
          "Download the save that couldn't be read"
        </button>
      </p>
    }
    <p><button class="danger" on.click={start_over()}>"Replace my plan with the sample"</button></p>
  </Frame>
}
