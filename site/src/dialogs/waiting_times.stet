import fields
import extra/data_table { column }
import ../edits
import ../rules/materials { Material, Wait, usual_wait }
import ../store
import ./frame { Frame }

data Row { material: Material }
Row is fields.Fields

pub view WaitingTimes(on.close) {
  live table = data_table.table(
    Material.all.map(material => Row { material }),
    row => row.material.name,
    [
      column("material", "Material", sortable: false),
      column("drying", "Hours to dry", has_data: false),
      column("reentry", "Hours until residents return", has_data: false),
    ],
  )
  live are_usual = Material.all.all(it => store.saved.waits.after(it) == usual_wait(it))

  <Frame title="Waiting times" width_in_rem={38} on.close={on.close()}>
    <p class="muted">
      "Both waits start when the work ends, and run through nights and weekends. "
      "Add an hour to a wait that crosses the spring change to daylight saving time. "
      "These are only examples, so go by each product's data sheet."
    </p>
    <data_table.Table table={@table} label="Waits by material" class="waits">
      view cell(row, field) { <Cell material={row.material} field={field}/> }
    </data_table.Table>
    <p>
      <button disabled={@are_usual} on.click={edits.make(plan => plan.reset_waits())}>
        "Restore the examples"
      </button>
    </p>
  </Frame>
}

view Cell(material: Material, field: Str) {
  live wait = store.saved.waits.after(material)

  fn set(changed: Wait) { edits.make(plan => plan.set_wait(material, changed)) }

  match field {
    "drying" => <input
      inputmode="numeric"
      aria-label="{material.label} drying"
      value={@wait.drying}
      on.change={set(Wait { ..@wait, drying: value })}
    />
    "reentry" => <input
      inputmode="numeric"
      aria-label="{material.label} re-entry"
      placeholder="They can stay"
      value={@wait.reentry}
      on.change={set(Wait { ..@wait, reentry: value })}
    />
    else => <span><span class="swatch material-{material.name}"></span>{material.label}</span>
  }
}
