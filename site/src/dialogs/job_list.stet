// Every job of the two weeks as a table, to filter by crew and print.
import fields
import extra/data_table { DataTable, column }
import ../desk
import ../rules/review { Reviewed }
import ./frame { Frame }
import ./job_cells { Cell, JobCell, by_row_id, cell_text }

// The table sorts by `begins`, and shows `when` in its place. Its search would read a number or a
// text there, but doesn't read a Duration.
data Row { id: Text, begins: Duration, when: Text, who: Text, house: Text, task: Text, state: Text }
Row is fields.Fields

fn row_for(id: Str, job: Reviewed) -> Row {
  Row {
    id,
    begins: 1h * job.booking.begins(),
    when: cell_text(job, :when),
    who: cell_text(job, :who),
    house: cell_text(job, :house),
    task: cell_text(job, :task),
    state: cell_text(job, :state),
  }
}

pub view JobList(on.close) {
  live jobs = by_row_id(desk.jobs.filter(job => job.booking.span().overlaps(desk.fortnight.span())))
  live table = data_table.table(
    @jobs.map((id, job) => row_for(id, job)),
    row => row.id,
    [
      column("begins", "When", cell_class: "wrap", also_shows: ["when"]),
      column("who", "Who", filter: true, width: 160, cell_class: "wrap"),
      column("house", "House", filter: true, cell_class: "wrap"),
      column("task", "Job", cell_class: "wrap"),
      column("state", "State", width: 130),
    ],
    default_sort: "begins",
    is_paged: false,
  )

  <Frame title="Job list" width_in_rem={72} on.close={on.close()}>
    <DataTable
      table={@table}
      label="Jobs"
      class="job-table"
      empty="No jobs fall in these two weeks."
    >
      view buttons() { <button on.click={Window.print()}>"Print"</button> }
      view cell(row, field) {
        job = @jobs.get(row.id) else return
        cell = if field == "begins" { Cell.when } else { Cell.from_name(field) else return }
        <JobCell job={job} cell={cell}/>
      }
    </DataTable>
  </Frame>
}
