// A house's name, its layer orders and its residents' absences.
import widgets/toasts
import ../desk
import ../edits
import ../questions
import ../rules/materials { Zone }
import ../rules/new_work
import ../rules/plan { House }
import ../store
import ../wall_clock
import ./absences { Absences }
import ./frame { Frame }
import ./layer_order { LayerOrder }
import ./refusals

var editing: Int? = none

pub fn open(house: Int) { @editing = house }

pub fn add_house() {
  var number = store.saved.houses.size + 1
  while store.saved.houses.any(house => house.name == "House {number}") { number += 1 }
  from = desk.first_open(wall_clock.read_afresh())
  edits.make(plan => new_work.add_usual_house(edit plan, "House {number}", from))

  added = store.saved.houses.last()?.id else return
  desk.show_house(added)
  open(added)
}

fn remove(take house: House) {
  is_sure = await questions.ask(
    "Remove {house.name}?",
    detail: "Its jobs and its residents' agreed hours will go too.",
    accept: "Remove",
    is_destructive: true,
  )
  if not is_sure { return }
  @editing = none
  edits.make(plan => plan.remove_house(house.id))
  toasts.show("Removed {house.name}. Undo brings it back.")
}

pub view HouseEditor() {
  house = store.saved.houses.first_where(it => it.id == @editing) else return

  <Frame title="House and layers" width_in_rem={64} on.close={@editing = none}>
    <label>
      "Address"
      <input
        maxlength="40"
        value={house.name}
        on.change={
          if value.is_blank() {
            refusals.report(:address(house.id))
          } else {
            edits.make(plan => plan.rename_house(house.id, value.trim()))
          }
        }
      />
    </label>
    <p class="muted">
      "Each list runs from the deepest layer outward. Drag a layer to change the order. "
      "New jobs take the earliest slot that they can, and no other job moves."
    </p>
    <div class="columns">
      for zone in Zone.all { <LayerOrder house={house.id} zone={zone}/> }
    </div>
    <Absences house={house}/>
    <p><RemoveButton key={house.id} house={house}/></p>
  </Frame>
}

view RemoveButton(house: House) {
  var is_asking = false

  // A task stops with its view, so the question goes if another tab removes the house first.
  task ask {
    run while @is_asking

    await remove(house)
    @is_asking = false
  }

  <button class="danger" on.click={@is_asking = true}>"Remove this house"</button>
}
