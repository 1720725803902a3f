// The plan, and every change that can be made to it. Other files can't write its fields, so the
// claims here cover every way that a job could move. A verdict also rests on the waits, the
// absences and the layer orders, so each change says all that it does, and that the rest is
// `identical`.
import json { Json }
import ./hours { Booking, Hour, Span, Week }
import ./layers { Failure, Layer }
import ./materials { Crew, Material, Wait, Waits, Zone, usual_wait }
import ./postponement { Postponement, is_put_off, jobs_moved }

// `away` has the hours for which the residents have agreed to be out.
pub data House { key id: Int, name: Text, away: List<Span> = [] }

pub fn House.is_empty_at(self, hour: Int) -> Bool {
  claim result == any span in @away { span.from <= hour < span.to }

  @away.any(span => span.has(hour))
}

// A job is the work on a layer, or its inspection, in one of its rounds. `layer` is the layer's id.
pub type Part = work | inspection
pub data Job { layer: Int, part: Part, round: Size = 0 }

pub fn latest_job(layer: Layer, part: Part) -> Job {
  Job { layer: layer.id, part, round: layer.last_round() }
}

pub fn booking_of(layer: Layer, part: Part, round: Size) -> Booking? {
  if round > layer.last_round() { return none }
  if part == :work { layer.work_in(round) } else { layer.visit_in(round) }
}

pub table Record | label: Str {
  finished       | "Finished"
  passed         | "Passed"
  failed         | "Failed"
}

pub fn record_of(layer: Layer, part: Part, round: Size) -> Record? {
  if round > layer.last_round() { return none }
  if round < layer.last_round() {
    return if part == :work { :finished } else { :failed }
  }

  match part {
    :work => if layer.is_finished { :finished } else { none }
    :inspection => if layer.has_passed { :passed } else { none }
  }
}

// Why a change wasn't made. A Material is that of the layer whose record is in the way.
pub type Refusal =
  | closed_off(Record)
  | layer_stays(Material)
  | order_stays(Material)
  | inspection_stays(Material)
  | work_rests_on_it(Material)
  | inspection_rests_on_it(Material)
  | repair_rests_on_it(Material)
  | not_over(Hour)
  | rests_on_unrecorded(Job)

// Of two layers in the same lane, the one that's earlier in `layers` lies beneath the other.
pub type Plan {
  pub readonly first_week: Week,
  pub readonly houses: List<House> = [],
  pub readonly layers: List<Layer> = [],
  pub readonly waits: Waits = Waits {},
  next_id: Int = 1,
}
  claim every house in @houses { house.id < @next_id }
  claim every layer in @layers { layer.id < @next_id }
  // allow(slow-guard): A plan has a handful of houses.
  claim every i, a in @houses {
    every j, b in @houses { i == j or a.id != b.id }
  }
  // allow(slow-guard): A house has about a dozen layers.
  claim every i, a in @layers {
    every j, b in @layers { i == j or a.id != b.id }
  }
  // A layer that has failed is always inspected again.
  claim every layer in @layers {
    if layer.has_failed() { layer.inspection is not none }
  }
  // Everything that a recorded job rests on is recorded.
  claim every layer in @layers {
    if layer.has_passed { layer.is_finished and layer.inspection is not none }
  }
  // allow(slow-guard): A house has about a dozen layers.
  claim every j, upper in @layers {
    every i, lower in @layers {
      if i < j and upper.has_record() and lower.shares_lane(upper) { lower.is_all_recorded() }
    }
  }
  // No change moves a recorded job, or gives it another crew or record.
  claim every pub method except [take_back, remove_house] {
    every was in old @layers {
      if was.has_record() {
        any layer in @layers { keeps_records(was, layer) }
      }
    }
  }

spec fn keeps_records(was: Layer, layer: Layer) -> Bool {
  layer.id == was.id and every round in 0..=was.last_round() {
    every part: Part {
      if record_of(was, part, round) is some(record) {
        record_of(layer, part, round) == record
          and booking_of(layer, part, round) == booking_of(was, part, round)
          and layer.crew_in(round) == was.crew_in(round)
      }
    }
  }
}

pub Plan is Json

pub fn Plan.new(first_week: Week) -> Plan { Plan { first_week } }

pub fn Plan.position_of(self, layer_id: Int) -> Size? {
  @layers.find_where(layer => layer.id == layer_id)
}

pub fn Plan.layer(self, id: Int) -> Layer? {
  claim every layer in @layers {
    if layer.id == id { result == layer }
  }

  claim if result is some(layer) { layer.id == id and @layers.has(layer) }

  @layers.first_where(layer => layer.id == id)
}

pub fn Plan.has_house(self, id: Int) -> Bool { @houses.any(house => house.id == id) }

pub fn Plan.house(self, id: Int) -> House? {
  claim every house in @houses {
    if house.id == id { result == house }
  }

  claim if result is some(house) { house.id == id and @houses.has(house) }

  @houses.first_where(house => house.id == id)
}

pub fn Plan.booking(self, job: Job) -> Booking? {
  claim every layer in @layers {
    if job == latest_job(layer, :work) { result == layer.work }
  }

  claim every layer in @layers {
    if job == latest_job(layer, :inspection) { result == layer.inspection }
  }

  booking_of(try @layer(job.layer), job.part, job.round)
}

pub fn Plan.record(self, job: Job) -> Record? {
  record_of(try @layer(job.layer), job.part, job.round)
}

// Some layer of this one's lane has a record, at this position or later.
pub spec fn is_recorded_from(plan: Plan, from: Int, layer: Layer) -> Bool {
  any i, other in plan.layers {
    i >= from and other.shares_lane(layer) and other.has_record()
  }
}

// The material of the deepest such layer.
fn Plan.recorded_from(self, from: Int, layer: Layer) -> Material? {
  claim (result is not none) == is_recorded_from(self, from, layer)

  for i, other in @layers {
    if i >= from and other.shares_lane(layer) and other.has_record() { return other.material }
  }

  none
}

// The layers of one attic, wall or crawl space, from the deepest outward.
pub fn Plan.lane(self, house: Int, zone: Zone) -> List<Layer> {
  @layers.filter(layer => layer.house == house and layer.zone == zone)
}

// Moves a job or changes its length. Clashes are reported and never refused, since a plan often has
// to pass through one on the way to something better.
pub fn Plan.rebook(edit self, job: Job, booking: Booking) {
  claim fails == ((old self).record(job) is not none)

  // That job gets the booking, and nothing else in the plan changes.
  claim identical(self, Plan { ..old self, layers: @layers })
  claim @layers.size == old @layers.size
  claim every i, was in old @layers {
    if fails {
      @layers[i] == was
    } else if job == latest_job(was, :work) {
      @layers[i] == Layer { ..was, work: booking }
    } else if job == latest_job(was, :inspection) and was.inspection is not none {
      @layers[i] == Layer { ..was, inspection: booking }
    } else {
      @layers[i] == was
    }
  }

  if @record(job) is some(record) { fail Refusal.closed_off(record) }
  if @booking(job) is none { return }
  edit layer = @layers[@position_of(job.layer) else return]
  match job.part {
    :work => layer.work = booking
    :inspection => layer.inspection = booking
  }
}

// `agreed` is how many jobs she was told would move. If that's no longer so, this returns false and
// moves none.
pub fn Plan.put_off(edit self, postponement: Postponement, agreed: Int) -> Bool {
  claim result == (postponement.jobs_to_move(old self) == agreed)
  claim if not result { identical(self, old self) }
  claim identical(self, Plan { ..old self, layers: @layers })
  claim @layers.size == old @layers.size
  claim if result {
    every i, was in old @layers { is_put_off(was, @layers[i], postponement) }
  }

  // The harm: no more jobs move than she was told, and no fewer.
  claim if result {
    range_list(0, @layers.size).sum(i => jobs_moved(old @layers[i], @layers[i])) == agreed
  }

  if postponement.jobs_to_move(self) != agreed { return false }
  @layers = @layers.map(layer => postponement.applied_to(layer))
  true
}

pub fn Plan.assign(edit self, layer_id: Int, crew: Crew, round: Size = 0) {
  spec work = Job { layer: layer_id, part: :work, round }
  claim fails == ((old self).record(work) is not none)
  claim identical(self, Plan { ..old self, layers: @layers })
  claim @layers.size == old @layers.size
  claim every i, was in old @layers {
    @layers[i]
      == if succeeds and work == latest_job(was, :work) { Layer { ..was, crew } } else { was }
  }

  job = Job { layer: layer_id, part: :work, round }
  if @record(job) is some(record) { fail Refusal.closed_off(record) }
  if @booking(job) is none { return }
  @layers[@position_of(layer_id) else return].crew = crew
}

// With none, the layer no longer has to be inspected.
pub fn Plan.set_inspection(edit self, layer_id: Int, inspection: Booking?) {
  claim fails == any at, was in old @layers {
    was.id == layer_id
      and (was.has_passed
        or was.has_failed()
        or (inspection is not none and is_recorded_from(old self, at + 1, was)))
  }

  claim identical(self, Plan { ..old self, layers: @layers })
  claim @layers.size == old @layers.size
  claim every i, was in old @layers {
    @layers[i] == if succeeds and was.id == layer_id { Layer { ..was, inspection } } else { was }
  }

  at = @position_of(layer_id) else return
  if @layers[at].has_passed or @layers[at].has_failed() {
    fail Refusal.inspection_stays(@layers[at].material)
  }

  if inspection is not none and @recorded_from(at + 1, @layers[at]) is some(cover) {
    fail Refusal.work_rests_on_it(cover)
  }

  @layers[at].inspection = inspection
}

// Unlike `set_inspection`, this can't move a job, so any handler may use it.
pub fn Plan.drop_inspection(edit self, layer_id: Int) { @set_inspection(layer_id, none) }

pub fn Plan.set_wait(edit self, material: Material, wait: Wait) {
  claim identical(self, Plan { ..old self, waits: @waits })
  claim every other: Material {
    @waits.after(other) == if other == material { wait } else { (old @waits).after(other) }
  }

  @waits.changed[material] = wait
}

pub fn Plan.reset_waits(edit self) {
  claim identical(self, Plan { ..old self, waits: @waits })
  claim every material: Material { @waits.after(material) == usual_wait(material) }

  @waits = Waits {}
}

pub fn Plan.show_from(edit self, week: Week) {
  claim identical(self, Plan { ..old self, first_week: week })

  @first_week = week
}

pub fn Plan.is_same_but_for_weeks(self, other: Plan) -> Bool {
  self == Plan { ..other, first_week: @first_week }
}

// Puts a layer on top of its lane, and returns its id.
pub fn Plan.add_layer(edit self, house: Int, zone: Zone, material: Material, work: Booking) -> Int {
  // A layer with no house would take up a crew, and couldn't be removed.
  proved require @has_house(house)
  claim identical(self, Plan { ..old self, layers: @layers, next_id: @next_id })
  claim @layers.size == old @layers.size + 1
  claim every i, was in old @layers { @layers[i] == was }
  claim @layers.last() == Layer { id: result, house, zone, material, crew: material.crew, work }

  @layers.push(Layer { id: @next_id, house, zone, material, crew: material.crew, work })
  @next_id += 1
  @next_id - 1
}

pub fn Plan.remove_layer(edit self, id: Int) {
  claim identical(self, Plan { ..old self, layers: @layers })
  claim fails == any was in old @layers { was.id == id and was.has_record() }
  claim if fails {
    identical(self, old self)
  } else {
    @layers == (old @layers).filter(layer => layer.id != id)
  }

  if @layer(id) is some(layer) and layer.has_record() { fail Refusal.layer_stays(layer.material) }
  @layers.retain(layer => layer.id != id)
}

// Puts a layer just beneath another, or with none, on top of its lane. Its jobs keep their times.
pub fn Plan.restack(edit self, id: Int, beneath: Int?) {
  claim identical(self, Plan { ..old self, layers: @layers })
  claim is_permutation(@layers, old @layers)

  // The other layers keep their order.
  claim @layers.filter(layer => layer.id != id) == (old @layers).filter(layer => layer.id != id)

  // It ends up just before the layer that's named, or last if no other layer has that id.
  spec has_cover = any other in old @layers { other.id != id and other.id == beneath }
  claim every i, layer in @layers {
    if succeeds and layer.id == id {
      @layers.get(i + 1)?.id == if has_cover { beneath } else { none }
    }
  }

  // No recorded layer changes its place, or has another put beneath it.
  claim fails == any was in old @layers {
    was.id == id
      and (was.has_record() or any at, cover in old @layers {
        cover.id == beneath and is_recorded_from(old self, at, was)
      })
  }

  claim if fails { identical(self, old self) }

  from = @position_of(id) else return
  if @layers[from].has_record() { fail Refusal.order_stays(@layers[from].material) }
  if beneath is some(cover_id)
      and @position_of(cover_id) is some(at)
      and @recorded_from(at, @layers[from]) is some(cover) {
    fail Refusal.work_rests_on_it(cover)
  }

  proof same_without(@layers, from, id)
  layer = @layers.remove(from)
  to = @layers.find_where(other => other.id == beneath) else @layers.size
  @layers.insert(to, layer)
  proof same_without(@layers, to, id)
}

// The first job with no record, of those that this one rests on.
fn Plan.first_unrecorded_under(self, at: Size, part: Part) -> Job? {
  require at < @layers.size
  claim (result is none) == rests_on_records(self, at, part)

  layer = @layers[at]
  for lower in @layers[..at] {
    if lower.shares_lane(layer) and not lower.is_all_recorded() {
      return latest_job(lower, if lower.is_finished { :inspection } else { :work })
    }
  }

  if part == :inspection and not layer.is_finished { latest_job(layer, :work) } else { none }
}

pub spec fn rests_on_records(plan: Plan, at: Size, part: Part) -> Bool {
  require at < plan.layers.size

  layer = plan.layers[at]
  (part == :work or layer.is_finished) and every i, lower in plan.layers {
    if i < at and lower.shares_lane(layer) { lower.is_all_recorded() }
  }
}

// `reached` is the last whole hour that has come by the real clock.
pub fn Plan.why_not_record(self, job: Job, reached: Hour) -> Refusal? {
  claim every at, layer in @layers {
    if layer.id == job.layer and @booking(job) is some(booking) {
      (result is none)
        == (@record(job) is none
          and booking.ends() <= reached
          and rests_on_records(self, at, job.part))
    }
  }

  at = try @position_of(job.layer)
  booking = try @booking(job)
  if @record(job) is some(record) { return :closed_off(record) }
  if booking.ends() > reached { return :not_over(booking.ends()) }
  :rests_on_unrecorded(try @first_unrecorded_under(at, job.part))
}

// Marks work Finished, or an inspection Passed.
pub fn Plan.confirm(edit self, job: Job, reached: Hour) {
  claim fails == ((old self).why_not_record(job, reached) is not none)
  claim identical(self, Plan { ..old self, layers: @layers })
  claim @layers.size == old @layers.size
  claim every i, was in old @layers {
    is_marked =
      succeeds and was.id == job.layer and booking_of(was, job.part, job.round) is not none
    @layers[i] == if is_marked { marked(was, job.part, true) } else { was }
  }

  if @why_not_record(job, reached) is some(refusal) { fail refusal }
  at = @position_of(job.layer) else return
  if @booking(job) is not none { @layers[at] = marked(@layers[at], job.part, true) }
}

// Marks an inspection Failed, and begins the layer's next round with these two bookings.
pub fn Plan.fail_inspection(edit self, job: Job, reached: Hour, repair: Booking, visit: Booking) {
  require job.part == :inspection
  claim fails == ((old self).why_not_record(job, reached) is not none)
  claim identical(self, Plan { ..old self, layers: @layers })
  claim @layers.size == old @layers.size
  claim every i, was in old @layers {
    if succeeds and job == latest_job(was, :inspection) and was.inspection is not none {
      is_repair_of(was, @layers[i]) and @layers[i].work == repair and @layers[i].inspection == visit
    } else {
      @layers[i] == was
    }
  }

  if @why_not_record(job, reached) is some(refusal) { fail refusal }
  failed = @booking(job) else return
  edit layer = @layers[@position_of(job.layer) else return]
  layer.failures.push(Failure { crew: layer.crew, work: layer.work, visit: failed })
  (layer.work, layer.inspection, layer.is_finished) = (repair, visit, false)
}

// `layer` is `was` with its last visit failed, and a new round that has no records.
pub spec fn is_repair_of(was: Layer, layer: Layer) -> Bool {
  failed = was.inspection else return false
  layer.failures == was.failures + [Failure { crew: was.crew, work: was.work, visit: failed }]
    and layer == Layer {
      ..was,
      work: layer.work,
      inspection: layer.inspection,
      is_finished: false,
      failures: layer.failures,
    }
}

// Whether another job of the layer has a record, and comes after this one.
spec fn has_later_record(layer: Layer, job: Job) -> Bool {
  record_of(layer, :work, job.round + 1) is not none
    or (job.part == :work and record_of(layer, :inspection, job.round) is not none)
}

// Taking back a failure removes its repair and its new visit.
pub fn Plan.take_back(edit self, job: Job) {
  // It's refused exactly when another record rests on this one.
  claim fails == any at, was in old @layers {
    was.id == job.layer
      and record_of(was, job.part, job.round) is not none
      and (is_recorded_from(old self, at + 1, was) or has_later_record(was, job))
  }

  claim identical(self, Plan { ..old self, layers: @layers })
  claim @layers.size == old @layers.size
  claim every i, was in old @layers {
    if fails or was.id != job.layer or record_of(was, job.part, job.round) is none {
      @layers[i] == was
    } else if job.round == was.last_round() {
      @layers[i] == marked(was, job.part, false)
    } else {
      @layers[i].is_finished
        and was == Layer {
          ..@layers[i],
          crew: was.crew,
          work: was.work,
          inspection: was.inspection,
          is_finished: false,
          failures: was.failures,
        }
        and was.failures == @layers[i].failures + [was.failures[job.round]]
        and @layers[i].crew == was.crew_in(job.round)
        and @layers[i].work == was.work_in(job.round)
        and @layers[i].inspection == was.visit_in(job.round)
    }
  }

  at = @position_of(job.layer) else return
  layer = @layers[at]
  record = record_of(layer, job.part, job.round) else return
  if job.part == :work and record_of(layer, :inspection, job.round) is not none {
    fail Refusal.inspection_rests_on_it(layer.material)
  }

  if record_of(layer, :work, job.round + 1) is not none {
    fail Refusal.repair_rests_on_it(layer.material)
  }

  if @recorded_from(at + 1, layer) is some(cover) { fail Refusal.work_rests_on_it(cover) }
  if record == :failed {
    undo_failure(edit @layers[at])
  } else {
    @layers[at] = marked(layer, job.part, false)
  }
}

fn undo_failure(edit layer: Layer) {
  last = layer.failures.pop() else panic("the layer has failed")
  (layer.crew, layer.work, layer.inspection) = (last.crew, last.work, last.visit)
  layer.is_finished = true
}

fn marked(layer: Layer, part: Part, is_recorded: Bool) -> Layer {
  match part {
    :work => Layer { ..layer, is_finished: is_recorded }
    :inspection => Layer { ..layer, has_passed: is_recorded }
  }
}

// Taking a layer out, or putting it in, leaves the others in order.
proof fn same_without(layers: [Layer], at: Int, id: Int) {
  require 0 <= at < layers.size and layers[at].id == id
  claim layers.filter(layer => layer.id != id)
    == (layers[..at] + layers[at + 1..]).filter(layer => layer.id != id)
}

pub fn Plan.add_house(edit self, name: Str) -> Int {
  claim identical(self, Plan { ..old self, houses: @houses, next_id: @next_id })
  claim @houses == old @houses + [House { id: result, name, away: [] }]

  @houses.push(House { id: @next_id, name })
  @next_id += 1
  @next_id - 1
}

pub fn Plan.rename_house(edit self, id: Int, name: Str) {
  claim identical(self, Plan { ..old self, houses: @houses })
  claim @houses.size == old @houses.size
  claim every i, was in old @houses {
    @houses[i] == if was.id == id { House { ..was, name } } else { was }
  }

  @houses[@houses.find_where(house => house.id == id) else return].name = name
}

pub fn Plan.remove_house(edit self, id: Int) {
  claim identical(self, Plan { ..old self, houses: @houses, layers: @layers })
  claim @houses == (old @houses).filter(house => house.id != id)
  claim @layers == (old @layers).filter(layer => layer.house != id)

  @houses.retain(house => house.id != id)
  @layers.retain(layer => layer.house != id)
}

pub fn Plan.add_absence(edit self, house_id: Int, span: Span) {
  claim identical(self, Plan { ..old self, houses: @houses })
  claim @houses.size == old @houses.size
  claim every i, was in old @houses {
    is_added = was.id == house_id and not was.away.has(span)
    @houses[i] == House { ..was, away: @houses[i].away }
      and if is_added { @houses[i].away == was.away + [span] } else { @houses[i].away == was.away }
  }

  at = @houses.find_where(house => house.id == house_id) else return
  if not @houses[at].away.has(span) { @houses[at].away.push(span) }
}

pub fn Plan.remove_absence(edit self, house_id: Int, span: Span) {
  claim identical(self, Plan { ..old self, houses: @houses })
  claim @houses.size == old @houses.size
  claim every i, was in old @houses {
    away = was.away.filter(other => other != span)
    @houses[i] == if was.id == house_id { House { ..was, away } } else { was }
  }

  at = @houses.find_where(house => house.id == house_id) else return
  @houses[at].away.retain(other => other != span)
}
