// The jobs of every week that have ended with no record, oldest first, to record there.
import fields
import extra/data_table { column }
import ../desk
import ../jobs/record_buttons { RecordButtons }
import ../records
import ./frame { Frame }
import ./job_cells { Cell, JobCell, by_row_id }

data Row { id: Text }
Row is fields.Fields

pub view ToConfirm(on.close) {
  live jobs = by_row_id(desk.due)
  live table = data_table.table(
    @jobs.keys().map(id => Row { id }),
    row => row.id,
    [
      column("when", "When", cell_class: "wrap", has_data: false),
      column("house", "House", cell_class: "wrap", has_data: false),
      column("task", "Job", cell_class: "wrap", has_data: false),
      column("state", "State", width: 125, has_data: false),
      column("record", "Record", cell_class: "wrap", has_data: false),
    ],
    is_paged: false,
  )

  <Frame title="To confirm" width_in_rem={77} on.close={on.close()}>
    <data_table.Table
      table={@table}
      label="Jobs to confirm"
      class="due-table"
      empty="Every job that has ended is recorded."
      tabindex="-1"
    >
      view cell(row, field) {
        job = @jobs.get(row.id) else return
        if Cell.from_name(field) is some(cell) {
          <JobCell job={job} cell={cell}/>
        } else {
          <RecordButtons job={job}/>
        }
      }
    </data_table.Table>
    <p>
      <button disabled={desk.due.is_empty()} on.click={records.all_went_as_planned()}>
        "All went as planned"
      </button>
    </p>
  </Frame>
}
