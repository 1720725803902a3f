// A house's name, its layer orders and its residents' absences.
import widgets/toasts
import ../desk
import ../edits
import ../rules/materials { Zone }
import ../rules/new_work
import ../rules/plan { House }
import ../store
import ./absences { Absences }
import ./frame { Frame }
import ./layer_order { LayerOrder }
import ./refusals

var editing: Int? = none

pub fn open(house: Int) { @editing = house }

pub fn add_house() {
  var number = store.saved.houses.size + 1
  while store.saved.houses.any(house => house.name == "House {number}") { number += 1 }
  from = desk.first_open
  edits.make(plan => new_work.add_usual_house(edit plan, "House {number}", from))

  added = store.saved.houses.last()?.id else return
  desk.show_house(added)
  open(added)
}

fn remove(take house: House) {
  @editing = none
  edits.make(plan => plan.remove_house(house.id))
  toasts.show("Removed {house.name}. Undo brings it back.")
}

pub view HouseEditor() {
  house = store.saved.houses.first_where(it => it.id == @editing) else return

  <Frame title="House and layers" width_in_rem={64} on.close={@editing = none}>
    <label>
      "Address"
      <input
        maxlength="40"
        value={house.name}
        on.change={
          if value.is_blank() {
            refusals.report(:address(house.id))
          } else {
            edits.make(plan => plan.rename_house(house.id, value.trim()))
          }
        }
      />
    </label>
    <p class="muted">
      "Each list runs from the deepest layer outward. Drag a layer to change the order. "
      "New jobs take the earliest slot that they can, and no other job moves."
    </p>
    <div class="columns">
      for zone in Zone.all { <LayerOrder house={house.id} zone={zone}/> }
    </div>
    <Absences house={house}/>
    <p><button class="danger" on.click={remove(house)}>"Remove this house"</button></p>
  </Frame>
}
