// What the Job list and the list to confirm both say of a job.
import ../calendar
import ../desk
import ../jobs/tone { tone_of }
import ../rules/review { Reviewed }
import ../rules/standing { Standing, standing_of }
import ../wall_clock
import ../words

// The names are those of the tables' columns.
pub type Cell = when | who | house | task | state

pub fn by_row_id(jobs: [Reviewed]) -> Map<Text, Reviewed> {
  Map.of(jobs, it => ("{it.job.layer}-{it.job.round}-{it.job.part.name}", it))
}

pub fn cell_text(job: Reviewed, cell: Cell) -> Text {
  match cell {
    :when => calendar.span(job.booking.span())
    :who => if job.job.part == :work { job.crew().label } else { "Inspector" }
    :house => words.house_name(desk.shown, job.layer)
    :task => "{words.title(job)}, {job.layer.zone.noun}"
    :state => words.state(standing_now(job))
  }
}

fn standing_now(job: Reviewed) -> Standing {
  standing_of(desk.shown, job, wall_clock.last_read.reached)
}

pub view JobCell(job: Reviewed, cell: Cell) {
  if cell == :state { <StateBadge standing={standing_now(job)}/> } else { {cell_text(job, cell)} }
}

view StateBadge(standing: Standing) {
  tone = tone_of(standing)

  <span
    class="badge"
    class.success={tone == :good}
    class.warning={tone == :doubtful}
    class.danger={tone == :bad}
  >
    {words.state(standing)}
  </span>
}
