// Every job of the two weeks as a table, to filter by crew and print.
import fields
import extra/data_table { DataTable, column }
import ../calendar
import ../desk
import ../rules/hours { Hour }
import ../rules/job { Job }
import ../rules/plan { Plan }
import ../rules/review { Reviewed }
import ../rules/standing { standing_of }
import ../wall_clock
import ../words
import ./frame { Frame }

// The table sorts by `begins`, and shows `when` in its place. Its search would read a number or a
// text there, but doesn't read a Duration.
data Row { id: Text, begins: Duration, when: Text, who: Text, house: Text, task: Text, state: Text }
Row is fields.Fields

pub fn row_id(job: Job) -> Text { "{job.layer}-{job.round}-{job.part.name}" }

fn row_for(plan: Plan, job: Reviewed, reached: Hour) -> Row {
  Row {
    id: row_id(job.job),
    begins: 1h * job.booking.begins(),
    when: calendar.span(job.booking.span()),
    who: if job.job.part == :work { job.crew().label } else { "Inspector" },
    house: words.house_name(plan, job.layer),
    task: "{words.title(job)}, {job.layer.zone.noun}",
    state: words.state(standing_of(plan, job, reached)),
  }
}

pub view JobList(on.close) {
  live in_sight = desk.jobs.filter(job => job.booking.span().overlaps(desk.fortnight.span()))
  live table = data_table.table(
    @in_sight.map(job => row_for(desk.shown, job, wall_clock.last_read.reached)),
    row => row.id,
    [
      column("begins", "When", cell_class: "wrap", also_shows: ["when"]),
      column("who", "Who", filter: true, width: 160, cell_class: "wrap"),
      column("house", "House", filter: true, cell_class: "wrap"),
      column("task", "Job", cell_class: "wrap"),
      column("state", "State", width: 130),
    ],
    default_sort: "begins",
    is_paged: false,
  )

  <Frame title="Job list" width_in_rem={72} on.close={on.close()}>
    <DataTable
      table={@table}
      label="Jobs"
      class="job-table"
      empty="No jobs fall in these two weeks."
    >
      view buttons() { <button on.click={Window.print()}>"Print"</button> }
      view cell(row, field) {
        match field {
          "begins" => "{row.when}"
          "state" => <StateBadge state={row.state}/>
          else => "{@table.cell_text(row, field)}"
        }
      }
    </DataTable>
  </Frame>
}

pub view StateBadge(state: Str) {
  <span
    class="badge"
    class.success={state is "Finished" | "Passed"}
    class.warning={state is "At risk" | "Unconfirmed" | "On hold"}
    class.danger={state is "Clashes" | "Failed"}
  >
    {state}
  </span>
}
