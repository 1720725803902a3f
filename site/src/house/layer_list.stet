// The key to the cutaway. Its layers have the same numbers as the pins in the drawing.
import ../calendar
import ../desk
import ../rules/job { Job }
import ../rules/materials { Waits, Zone }
import ../rules/snapshot { Seen, Snapshot }
import ../rules/standing { has_due_job }
import ../wall_clock

pub view LayerList(snapshot: Snapshot) {
  <div class="layers">
    for zone in Zone.all {
      lane = snapshot.lane(zone)
      <h3>{zone.label}</h3>
      if lane.is_empty() {
        <p class="muted">"No work is planned here."</p>
      } else {
        <ol class="layers-{zone.name}">
          for i, seen in lane key seen.layer.id { <li><LayerRow number={i + 1} seen={seen}/></li> }
        </ol>
      }
    }
  </div>
}

view LayerRow(number: Int, seen: Seen) {
  live is_due = has_due_job(seen.layer, wall_clock.last_read.reached)

  <button
    class="plain layer stage-{seen.stage.name} material-{seen.layer.material.name}"
    class.buried={seen.gets_buried}
    class.due={@is_due}
    on.click={desk.select(Job { layer: seen.layer.id, part: :work, round: seen.round })}
  >
    <span class="pin">"{number}"</span>
    <span class="material">{seen.layer.material.label}</span>
    if seen.gets_buried {
      <span class="fate">"Gets buried"</span>
    } else if seen.gets_torn_out {
      <span class="fate torn">"Tear out"</span>
    }
    <span class="progress">{progress(seen, desk.shown.waits, @is_due)}</span>
  </button>
}

fn progress(seen: Seen, waits: Waits, is_due: Bool) -> Text {
  work = seen.layer.work_in(seen.round)
  match seen.stage {
    :planned => "From {calendar.short_day(work.begins())}"
    :under_way if seen.round > 0 => "Repair, {seen.labor_done} of {work.labor} h"
    :under_way => "{seen.labor_done} of {work.labor} hours"
    :drying => "Wet till {calendar.short_day(seen.layer.dries(waits, work).to)}"
    :uninspected => "Not inspected"
    :failed => "Failed"
    :done if seen.gets_buried => "Too late"
    :done if is_due => "Unconfirmed"
    :done => if seen.layer.inspection is none { "Done" } else { "Inspected" }
  }
}
