// The layers of one lane, to add to, remove from and put in order.
import icons { Icon }
import extra/sortable { Sortable }
import widgets/menus
import ../desk
import ../edits
import ../rules/layers { Layer }
import ../rules/materials { Material, Zone, suits }
import ../rules/new_work
import ../store
import ../wall_clock

pub view LayerOrder(house: Int, zone: Zone) {
  live lane = store.saved.lane(house, zone)
  live unused =
    Material.all.filter(it => suits(it, zone) and not @lane.any(layer => layer.material == it))

  fn add(material: Material) {
    from = desk.first_open(wall_clock.read_afresh())
    edits.make(plan => {
      _ = new_work.add_layer(edit plan, house, zone, material, from)
    })
  }

  <div class="order order-{zone.name}">
    <div class="top">
      <h3>{zone.label}</h3>
      <menus.Menu
        class="small ghost"
        aria-label="Add a layer to the {zone.noun}"
        disabled={@unused.is_empty()}
      >
        view label() { <Icon name={icons.plus}/>"Add a layer" }
        for material in @unused {
          <menus.MenuItem on.click={add(material)}>{material.label}</menus.MenuItem>
        }
      </menus.Menu>
    </div>
    if @lane.is_empty() { <p class="muted">"No work is planned here."</p> }
    <Sortable
      items={@lane}
      id={layer => layer.id}
      name={layer => "{layer.material.label}"}
      label="{zone.label} layers"
      on.move={edits.make(plan => plan.restack(value.id, value.before))}
    >
      view row(layer) { <LayerRow layer={layer}/> }
    </Sortable>
  </div>
}

view LayerRow(layer: Layer) {
  live name = "the {layer.zone.noun}'s {layer.material.noun()}"

  fn set_inspected(is_required: Bool) {
    from = desk.first_open(wall_clock.read_afresh())
    edits.make(plan => if is_required {
      new_work.require_inspection(edit plan, layer.id, from)
    } else {
      plan.drop_inspection(layer.id)
    })
  }

  <div class="layer-row">
    <span class="what">
      <span class="swatch material-{layer.material.name}"></span>{layer.material.label}
    </span>
    <label>
      <input
        type="checkbox"
        aria-label="Inspect {@name}"
        checked={layer.inspection is not none}
        on.change={set_inspected(checked)}
      />
      "Inspect"
    </label>
    <button
      class="ghost icon small"
      aria-label="Remove {@name}"
      on.click={edits.make(plan => plan.remove_layer(layer.id))}
    >
      <Icon name={icons.x}/>
    </button>
  </div>
}
