// The edits to which layers a lane has, in what order, and which of them are inspected.
part of plan

// Puts a layer on top of its lane, and returns its id.
pub fn Plan.add_layer(edit self, house: Int, zone: Zone, material: Material, work: Booking) -> Int {
  // A layer with no house would take up a crew, and couldn't be removed.
  proved require @has_house(house)
  claim identical(self, Plan { ..old self, layers: @layers, next_id: @next_id })
  claim @layers.size == old @layers.size + 1
  claim every i, was in old @layers { @layers[i] == was }
  claim @layers.last() == Layer { id: result, house, zone, material, crew: material.crew, work }

  @layers.push(Layer { id: @next_id, house, zone, material, crew: material.crew, work })
  @next_id += 1
  @next_id - 1
}

pub fn Plan.remove_layer(edit self, id: Int) {
  claim identical(self, Plan { ..old self, layers: @layers })
  claim fails == any was in old @layers { was.id == id and was.has_record() }
  claim if fails {
    identical(self, old self)
  } else {
    @layers == (old @layers).filter(layer => layer.id != id)
  }

  if @layer(id) is some(layer) and layer.has_record() { fail Refusal.layer_stays(layer.material) }
  @layers.retain(layer => layer.id != id)
}

// Puts a layer just beneath another, or with none, on top of its lane. Its jobs keep their times.
pub fn Plan.restack(edit self, id: Int, beneath: Int?) {
  claim identical(self, Plan { ..old self, layers: @layers })
  claim is_permutation(@layers, old @layers)

  // The other layers keep their order.
  claim @layers.filter(layer => layer.id != id) == (old @layers).filter(layer => layer.id != id)

  // It ends up just before the layer that's named, or last if no other layer has that id.
  spec has_cover = any other in old @layers { other.id != id and other.id == beneath }
  claim every i, layer in @layers {
    if succeeds and layer.id == id {
      @layers.get(i + 1)?.id == if has_cover { beneath } else { none }
    }
  }

  // No recorded layer changes its place, or has another put beneath it.
  claim fails == any was in old @layers {
    was.id == id
      and (was.has_record() or any at, cover in old @layers {
        cover.id == beneath and is_recorded_from(old self, at, was)
      })
  }

  claim if fails { identical(self, old self) }

  from = @position_of(id) else return
  if @layers[from].has_record() { fail Refusal.order_stays(@layers[from].material) }
  if beneath is some(cover_id)
      and @position_of(cover_id) is some(at)
      and @recorded_from(at, @layers[from]) is some(cover) {
    fail Refusal.work_rests_on_it(cover)
  }

  proof same_without(@layers, from, id)
  layer = @layers.remove(from)
  to = @layers.find_where(other => other.id == beneath) else @layers.size
  @layers.insert(to, layer)
  proof same_without(@layers, to, id)
}

// Taking a layer out, or putting it in, leaves the others in order.
proof fn same_without(layers: [Layer], at: Int, id: Int) {
  require 0 <= at < layers.size and layers[at].id == id
  claim layers.filter(layer => layer.id != id)
    == (layers[..at] + layers[at + 1..]).filter(layer => layer.id != id)
}

// With none, the layer no longer has to be inspected.
pub fn Plan.set_inspection(edit self, layer_id: Int, inspection: Booking?) {
  claim fails == any at, was in old @layers {
    was.id == layer_id
      and (was.has_passed
        or was.has_failed()
        or (inspection is not none and is_recorded_from(old self, at + 1, was)))
  }

  claim identical(self, Plan { ..old self, layers: @layers })
  claim @layers.size == old @layers.size
  claim every i, was in old @layers {
    @layers[i] == if succeeds and was.id == layer_id { Layer { ..was, inspection } } else { was }
  }

  at = @position_of(layer_id) else return
  if @layers[at].has_passed or @layers[at].has_failed() {
    fail Refusal.inspection_stays(@layers[at].material)
  }

  if inspection is not none and @recorded_from(at + 1, @layers[at]) is some(cover) {
    fail Refusal.work_rests_on_it(cover)
  }

  @layers[at].inspection = inspection
}

// Unlike `set_inspection`, this can't move a job, so any handler may use it.
pub fn Plan.drop_inspection(edit self, layer_id: Int) { @set_inspection(layer_id, none) }
