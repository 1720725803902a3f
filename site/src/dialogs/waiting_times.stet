import fields
import unicode
import extra/data_table { column }
import ../edits
import ../rules/materials { Material, Wait, WaitHours, usual_wait }
import ../store
import ./frame { Frame }
import ./refusals

data Row { material: Material }
Row is fields.Fields

pub view WaitingTimes(on.close) {
  live table = data_table.table(
    Material.all.map(material => Row { material }),
    row => row.material.name,
    [
      column("material", "Material", sortable: false),
      column("drying", "Hours to dry", has_data: false),
      column("reentry", "Hours until residents return", has_data: false),
    ],
  )
  live are_usual = Material.all.all(it => store.saved.waits.after(it) == usual_wait(it))

  <Frame title="Waiting times" width_in_rem={38} on.close={on.close()}>
    <p class="muted">
      "Both waits start when the work ends, and run through nights and weekends. "
      "These are only examples, so go by each product's data sheet. "
      "Add an hour to a wait that crosses the spring change to daylight saving time."
    </p>
    <data_table.Table table={@table} label="Waits by material" class="waits">
      view cell(row, field) { <Cell material={row.material} field={field}/> }
    </data_table.Table>
    <p>
      <button disabled={@are_usual} on.click={edits.make(plan => plan.reset_waits())}>
        "Restore the examples"
      </button>
    </p>
  </Frame>
}

view Cell(material: Material, field: Str) {
  live wait = store.saved.waits.after(material)

  fn set(changed: Wait) { edits.make(plan => plan.set_wait(material, changed)) }

  fn set_drying(typed: Str) {
    drying = read_hours(typed) else return refusals.report(:drying(material))
    set(Wait { ..@wait, drying })
  }

  fn set_reentry(typed: Str) {
    if unicode.trim(typed).is_empty() { return set(Wait { ..@wait, reentry: none }) }
    reentry = read_hours(typed) else return refusals.report(:reentry(material))
    set(Wait { ..@wait, reentry })
  }

  // The values are text, since a number's handler never hears of an entry that isn't one.
  match field {
    "drying" => <input
      inputmode="numeric"
      aria-label="{material.label} drying"
      value="{@wait.drying}"
      on.change={set_drying(value)}
    />
    "reentry" => <input
      inputmode="numeric"
      aria-label="{material.label} re-entry"
      placeholder="They can stay"
      value={@wait.reentry.map(hours => "{hours}") else ""}
      on.change={set_reentry(value)}
    />
    else => <span><span class="swatch material-{material.name}"></span>{material.label}</span>
  }
}

// The digits may be those of any script.
fn read_hours(typed: Str) -> WaitHours? {
  var plain = ""
  for letter in unicode.trim(typed).chars {
    if unicode.digit_value(letter) is some(digit) {
      plain.add("{digit}")
    } else {
      plain.push_char(letter)
    }
  }

  WaitHours.of(try plain.to_int())
}
