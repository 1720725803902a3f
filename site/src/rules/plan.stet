// The plan, and every change that can be made to it. Other files can't write its fields, so the
// claims here cover every way that a job could move.
import json { Json }
import ./hours { Booking, Span, Week }
import ./layers { Layer }
import ./materials { Crew, Material, Wait, Waits, Zone }

// `away` has the hours for which the residents have agreed to be out.
pub data House { key id: Int, name: Text, away: List<Span> = [] }

pub fn House.is_empty_at(self, hour: Int) -> Bool { @away.any(span => span.has(hour)) }

// A job is the work on a layer, or its inspection. `layer` is the layer's id.
pub type Part = work | inspection
pub data Job { layer: Int, part: Part }

pub fn booking_of(layer: Layer, part: Part) -> Booking? {
  if part == :work { layer.work } else { layer.inspection }
}

// Of two layers in the same lane, the one that's earlier in `layers` lies beneath the other.
pub type Plan {
  pub readonly first_week: Week,
  pub readonly houses: List<House> = [],
  pub readonly layers: List<Layer> = [],
  pub readonly waits: Waits = Waits {},
  next_id: Int = 1,
}
  claim every house in @houses { house.id < @next_id }
  claim every layer in @layers { layer.id < @next_id }
  // allow(slow-guard): A plan has a handful of houses.
  claim every i, a in @houses {
    every j, b in @houses { i == j or a.id != b.id }
  }
  // allow(slow-guard): A house has about a dozen layers.
  claim every i, a in @layers {
    every j, b in @layers { i == j or a.id != b.id }
  }

pub Plan is Json

pub fn Plan.new(first_week: Week) -> Plan { Plan { first_week } }

pub fn Plan.position_of(self, layer_id: Int) -> Size? {
  @layers.find_where(layer => layer.id == layer_id)
}

pub fn Plan.layer(self, id: Int) -> Layer? { @layers.first_where(layer => layer.id == id) }

pub fn Plan.house(self, id: Int) -> House? { @houses.first_where(house => house.id == id) }

pub fn Plan.booking(self, job: Job) -> Booking? { booking_of(try @layer(job.layer), job.part) }

// The layers of one attic, wall or crawl space, from the deepest outward.
pub fn Plan.lane(self, house: Int, zone: Zone) -> List<Layer> {
  @layers.filter(layer => layer.house == house and layer.zone == zone)
}

// Moves a job or changes its length. Clashes are reported and never refused, since a plan often has
// to pass through one on the way to something better.
pub fn Plan.rebook(edit self, job: Job, booking: Booking) {
  // That job gets the booking, and nothing else in the plan changes.
  claim @layers.size == old @layers.size
  claim every i, was in old @layers {
    if was.id == job.layer and job.part == :work {
      @layers[i] == Layer { ..was, work: booking }
    } else if was.id == job.layer and was.inspection is not none {
      @layers[i] == Layer { ..was, inspection: booking }
    } else {
      @layers[i] == was
    }
  }

  claim identical(@houses, old @houses) and identical(@waits, old @waits)

  edit layer = @layers[@position_of(job.layer) else return]
  match job.part {
    :work => layer.work = booking
    :inspection => if layer.inspection is not none { layer.inspection = booking }
  }
}

pub fn Plan.assign(edit self, layer_id: Int, crew: Crew) {
  claim @layers.size == old @layers.size
  claim every i, was in old @layers {
    @layers[i] == if was.id == layer_id { Layer { ..was, crew } } else { was }
  }

  @layers[@position_of(layer_id) else return].crew = crew
}

// With none, the layer no longer has to be inspected.
pub fn Plan.set_inspection(edit self, layer_id: Int, inspection: Booking?) {
  claim @layers.size == old @layers.size
  claim every i, was in old @layers {
    @layers[i] == if was.id == layer_id { Layer { ..was, inspection } } else { was }
  }

  @layers[@position_of(layer_id) else return].inspection = inspection
}

pub fn Plan.set_wait(edit self, material: Material, wait: Wait) {
  claim @layers == old @layers and @waits.after(material) == wait

  @waits.changed[material] = wait
}

pub fn Plan.reset_waits(edit self) {
  claim @layers == old @layers

  @waits = Waits {}
}

pub fn Plan.show_from(edit self, week: Week) {
  claim @layers == old @layers

  @first_week = week
}

// Puts a layer on top of its lane, and returns its id.
pub fn Plan.add_layer(edit self, house: Int, zone: Zone, material: Material, work: Booking) -> Int {
  claim @layers.size == old @layers.size + 1
  claim every i, was in old @layers { @layers[i] == was }

  @layers.push(Layer { id: @next_id, house, zone, material, crew: material.crew, work })
  @next_id += 1
  @next_id - 1
}

pub fn Plan.remove_layer(edit self, id: Int) {
  claim @layers == (old @layers).filter(layer => layer.id != id)

  @layers.retain(layer => layer.id != id)
}

// Puts a layer just beneath another, or with none, on top of its lane. Its jobs keep their times.
pub fn Plan.restack(edit self, id: Int, beneath: Int?) {
  claim is_permutation(@layers, old @layers)

  layer = @layers.remove(@position_of(id) else return)
  at = @layers.find_where(other => other.id == beneath) else @layers.size
  @layers.insert(at, layer)
}

pub fn Plan.add_house(edit self, name: Str) -> Int {
  claim @layers == old @layers

  @houses.push(House { id: @next_id, name })
  @next_id += 1
  @next_id - 1
}

pub fn Plan.rename_house(edit self, id: Int, name: Str) {
  claim @layers == old @layers

  @houses[@houses.find_where(house => house.id == id) else return].name = name
}

pub fn Plan.remove_house(edit self, id: Int) {
  claim @layers == (old @layers).filter(layer => layer.house != id)

  @houses.retain(house => house.id != id)
  @layers.retain(layer => layer.house != id)
}

pub fn Plan.add_absence(edit self, house_id: Int, span: Span) {
  claim @layers == old @layers

  at = @houses.find_where(house => house.id == house_id) else return
  if not @houses[at].away.has(span) { @houses[at].away.push(span) }
}

pub fn Plan.remove_absence(edit self, house_id: Int, span: Span) {
  claim @layers == old @layers

  at = @houses.find_where(house => house.id == house_id) else return
  @houses[at].away.retain(other => other != span)
}
