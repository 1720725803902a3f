// The buttons that record a job once it has ended, or else what has to be recorded first.
import ../desk
import ../records
import ../rules/job { Record }
import ../rules/review { Reviewed }
import ../wall_clock
import ../words

pub view RecordButtons(job: Reviewed) {
  live choices: List<Record> = if job.job.part == :work { [:finished] } else { [:passed, :failed] }

  match desk.shown.why_not_record(job.job, wall_clock.last_read.reached) {
    none => <div class="recording">
      <span class="muted">"Mark it"</span>
      for record in @choices {
        <button
          class="small"
          aria-label="{record.label}: {words.title(job)}, {words.place(desk.shown, job.layer)}"
          on.click={records.mark(job.job, record)}
        >
          {record.label}
        </button>
      }
    </div>
    some(:closed_off(_)) => <div class="recording">
      <button class="small" on.click={records.take_back(job.job)}>"Take back the record"</button>
    </div>
    some(:not_over(_)) => {}
    some(refusal) => <div class="recording muted">{words.why_refused(desk.shown, refusal)}</div>
  }
}
