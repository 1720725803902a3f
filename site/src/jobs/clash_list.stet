// Any notices about residents, the selected job, and then every job that clashes, each with its
// reasons and a way out.
import icons { Icon }
import ../calendar
import ../desk
import ../dialogs/to_confirm { ToConfirm }
import ../edits
import ../rules/offers { offer_for }
import ../rules/plan { House }
import ../rules/residents { is_all_clear, notice_for }
import ../rules/review { Reviewed }
import ../rules/standing { standing_of }
import ../wall_clock
import ../words
import ./job_fields { JobFields }
import ./record_buttons { RecordButtons }
import ./tone { tone_of }

pub view ClashList() {
  var is_confirming = false
  live is_clear = is_all_clear(desk.shown, desk.jobs, wall_clock.last_read.reached)
  live selected_job = desk.selected?.job
  live cards = desk.jobs.filter(it => it.job == @selected_job)
    + desk.clashing.filter(it => it.job != @selected_job)

  task show_the_selected_card {
    restart on @selected_job

    Window.scroll("cards", 0, 0)
  }

  <section class="clashes" aria-label="Clashes">
    <div class="counts">
      <h2 class.all-clear={@is_clear} aria-live="polite">
        if @is_clear {
          <Icon name={icons.circle_check}/>
          "No clashes"
        } else if desk.clashing.is_empty() {
          <Icon name={icons.triangle_alert}/>
          "Residents must be away"
        } else {
          <Icon name={icons.triangle_alert}/>
          "{desk.clashing.size.with_noun("job clashes", "jobs clash")}"
        }
      </h2>
      if not desk.due.is_empty() {
        <button class="small to-confirm" on.click={@is_confirming = true}>
          <Icon name={icons.list_checks}/>"{desk.due.size} to confirm"
        </button>
      }
    </div>
    <div id="cards" tabindex="-1">
      for house in desk.shown.houses { <Notice house={house}/> }
      for job in @cards { <Card job={job} is_selected={job.job == @selected_job}/> }
      if desk.clashing.is_empty() and not desk.jobs.is_empty() {
        <p class="muted">
          "Nothing gets covered too soon. Drag a job earlier on the timeline to see what it would bury."
        </p>
      }
    </div>
  </section>
  if @is_confirming { <ToConfirm on.close={@is_confirming = false}/> }
}

view Notice(house: House) {
  back = notice_for(desk.shown, house, wall_clock.last_read.reached) else return

  <p class="still-home"><Icon name={icons.house}/>{words.residents_notice(house, back)}</p>
}

view Card(job: Reviewed, is_selected: Bool) {
  live standing = standing_of(desk.shown, job, wall_clock.last_read.reached)
  live verdict = "{words.state(@standing)}: {calendar.span(job.booking.span())}."

  <article
    class="job-card tone-{tone_of(@standing).name}"
    class.selected={is_selected}
    tabindex="-1"
  >
    <button class="plain heading" on.click={desk.select(job.job)}>
      <strong>{words.title(job)}</strong>
      <span class="muted">{words.place(desk.shown, job.layer)}</span>
    </button>
    for i, clash in job.clashes key i {
      <p class="reason">{words.explain(desk.shown, job, clash)}</p>
    }
    if words.tear_out(desk.shown, job) is some(damage) {
      <p class="damage"><Icon name={icons.hammer}/>{damage}</p>
    }
    match @standing {
      :clear | :unconfirmed | :recorded(_) => <p class="verdict">{@verdict}</p>
      :on_hold(at, part) => {
        <p class="verdict">{@verdict}</p>
        <p>{words.why_on_hold(desk.shown, at, part)}</p>
      }
      :at_risk(cover, buried) => {
        <p class="verdict">{@verdict}</p>
        <p>{words.why_at_risk(desk.shown, job, cover, buried)}</p>
      }
      :clashing => <WaysOut job={job}/>
    }
    if is_selected {
      <RecordButtons job={job}/>
      <JobFields job={job}/>
    }
    if is_selected and job.job.part == :work { <Waits job={job}/> }
  </article>
}

// The timeline only has these hours in tips, which the keyboard can't reach.
view Waits(job: Reviewed) {
  drying = job.layer.dries(desk.shown.waits, job.booking)

  if drying.from < drying.to {
    <p class="wait muted">"{job.layer.material.label} dries {calendar.span(drying)}."</p>
  }

  // If they haven't agreed, the clash gives the hours.
  if job.layer.keeps_out(desk.shown.waits, job.booking) is some(away)
      and not job.clashes.has(:residents_home) {
    <p class="wait muted">"Residents must be away {calendar.span(away)}."</p>
  }
}

view WaysOut(job: Reviewed) {
  live from = desk.offers_from(job, wall_clock.last_read)
  live offer = offer_for(desk.shown, job, @from)

  fn record_absence() {
    needed = job.layer.keeps_out(desk.shown.waits, job.booking) else return
    desk.select(job.job)
    edits.make(plan => plan.add_absence(job.layer.house, needed))
  }

  if @offer is some(offer) {
    <p class="offer">
      <span class="muted">"Earliest clear slot"</span>
      // With a button for each offer, a press that began on one can't take the next.
      <button
        key={offer.booking.start}
        class="small primary"
        on.click={edits.take_offer(job, offer.booking)}
      >
        "Move to {calendar.day_and_time(offer.booking.begins())}"
      </button>
    </p>
    if not offer.upsets.is_empty() {
      <p class="caution">
        "That would make a clash for the {words.jobs(desk.shown, offer.upsets)}."
      </p>
    }
  } else {
    <p class="caution">{words.why_no_slot(desk.shown, job, @from)}</p>
  }
  if job.clashes.has(:residents_home) {
    <button class="small" on.click={record_absence()}>"Leave it: they've agreed to be away"</button>
  }
}
