// A plain model of the brief, which walks along the clock. It calls none of the rules' code, so it
// doesn't share a slip in a helper that both the code and its claims rely on.
import ./clashes { Clash }
import ./confirming { confirm_as_planned }
import ./demand
import ./hours { Booking, Span, last_week }
import ./layers { Stage }
import ./materials { Crew, Material, Wait, Zone }
import ./plan { Job, Part, Plan }
import ./review { review }
import ./standing { Standing, standing_of }

type Start = Int where 0 <= it < 80
type Hours = Int where 1 <= it <= 12
type Delay = Int where 0 <= it <= 72
type Pick = Int where 0 <= it < 4

const picks: List<Material> = [:cellulose, :loose_fill, :foam, :wallboard]

data Sketch {
  is_next_door: Bool,
  is_attic: Bool,
  pick: Pick,
  crew: Crew,
  start: Start,
  labor: Hours,
  visit: Start?,
}

// `recorded` says how many of each lane's jobs have a record, counting from the deepest.
data Model {
  layers: [Sketch; 6],
  waits: [(Delay, Delay?); 4],
  away: [(Bool, u8, u8); 3],
  recorded: [Pick; 4],
}

// The hours of the clock in which a job is worked on.
fn worked(start: Int, labor: Int) -> List<Int> {
  var working = List<Int>()
  for day in 0..21 {
    if day % 7 < 5 {
      for hour in 8..16 { working.push(day * 24 + hour) }
    }
  }

  working[start..start + labor]
}

fn Sketch.hours(self) -> List<Int> { worked(@start, @labor) }

fn Sketch.visit_hours(self) -> List<Int> { worked(@visit else return [], 2) }

fn Sketch.finished(self) -> Int { @hours()[@labor - 1] + 1 }

fn Sketch.is_blown(self) -> Bool { picks[@pick] is :cellulose | :loose_fill }

fn Sketch.lane(self) -> Size {
  (if @is_next_door { 2 } else { 0 }) + (if @is_attic { 1 } else { 0 })
}

fn Sketch.parts(self) -> List<Part> {
  if @visit is none { [:work] } else { [:work, :inspection] }
}

// The jobs that this one rests on, from the deepest.
fn Model.under(self, at: Size, part: Part) -> List<(Size, Part)> {
  var found = List<(Size, Part)>()
  for i, other in @layers[..at] {
    if other.lane() == @layers[at].lane() { found.extend(other.parts().map(it => (i, it))) }
  }

  if part == :inspection { found.push((at, :work)) }
  found
}

fn Model.is_recorded(self, at: Size, part: Part) -> Bool {
  @under(at, part).size < @recorded[@layers[at].lane()]
}

fn meet(a: [Int], b: [Int]) -> Bool { a.any(hour => b.has(hour)) }

fn Model.stage(self, at: Size, hour: Int) -> Stage {
  layer = @layers[at]
  dry = layer.finished() + @waits[layer.pick].0
  if layer.hours().all(it => it >= hour) { return :planned }
  if layer.hours().any(it => it >= hour) { return :under_way }
  if hour < dry { return :drying }
  counts = @is_recorded(at, :inspection) or layer.visit_hours().all(it => it >= dry)
  if counts and layer.visit_hours().all(it => it < hour) { :done } else { :uninspected }
}

fn Model.is_anyone_home(self, layer: Sketch) -> Bool {
  reentry = @waits[layer.pick].1 else return false
  for hour in layer.hours()[0]..layer.finished() + reentry {
    is_away = @away.any(
      ((is_next_door, from, hours)) => is_next_door == layer.is_next_door
        and 0 <= hour - from < hours
    )
    if not is_away { return true }
  }

  false
}

// The layers that have this one's house closed in any of these hours.
fn Model.closers(self, layer: Sketch, hours: [Int]) -> List<Size> {
  var found = List<Size>()
  for i, other in @layers {
    reentry = @waits[other.pick].1 else continue
    is_closed = hours.any(hour => other.hours()[0] <= hour < other.finished() + reentry)
    if other.is_next_door == layer.is_next_door and is_closed { found.push(i) }
  }

  found
}

fn Model.work_clashes(self, at: Size) -> List<Clash> {
  if @is_recorded(at, :work) { return [] }
  layer = @layers[at]
  var found = List<Clash>()
  for i, other in @layers[..at] {
    stage = @stage(i, layer.hours()[0])
    is_same_lane = other.is_next_door == layer.is_next_door and other.is_attic == layer.is_attic
    if is_same_lane and stage != :done { found.push(:buries(i, stage)) }
  }

  for i, other in @layers {
    if i == at or not meet(layer.hours(), other.hours()) { continue }
    if other.crew == layer.crew { found.push(:crew_taken(i)) }
    if other.is_blown() and layer.is_blown() { found.push(:blower_taken(i)) }
  }

  if @is_anyone_home(layer) { found.push(:residents_home) }
  for i in @closers(layer, layer.hours()) {
    if @layers[i].pick != layer.pick { found.push(:house_closed(i)) }
  }

  found
}

fn Model.visit_clashes(self, at: Size) -> List<Clash> {
  if @is_recorded(at, :inspection) { return [] }
  layer = @layers[at]
  var found = List<Clash>()
  if @stage(at, layer.visit_hours()[0]) != :uninspected { found.push(:too_soon_to_inspect) }
  for i, other in @layers {
    if i != at and meet(layer.visit_hours(), other.visit_hours()) {
      found.push(:inspector_taken(i))
    }
  }

  for i in @closers(layer, layer.visit_hours()) { found.push(:house_closed(i)) }
  found
}

fn Model.as_plan(self, week: Int) -> Plan {
  var plan = Plan(week)
  (here, next_door) = (plan.add_house("A"), plan.add_house("B"))
  for pick, (drying, reentry) in @waits { plan.set_wait(picks[pick], Wait { drying, reentry }) }
  for (is_next_door, leaves, hours) in @away {
    from = week * 168 + leaves
    plan.add_absence(if is_next_door { next_door } else { here }, Span { from, to: from + hours })
  }

  for at, layer in @layers {
    house = if layer.is_next_door { next_door } else { here }
    zone = if layer.is_attic { Zone.attic } else { :wall }
    id = plan.add_layer(house, zone, picks[layer.pick], Booking {
      start: week * 40 + layer.start,
      labor: layer.labor,
    })

    plan.assign(id, layer.crew)
    plan.set_inspection(id, layer.visit.map(start => Booking {
      start: week * 40 + start,
      labor: 2,
    }))

    for part in layer.parts() {
      if @is_recorded(at, part) { plan.confirm(Job { layer: id, part }, (week + 3) * 168) }
    }
  }

  plan
}

test "every verdict agrees with the model, at either end of the calendar" (model: Model) {
  expect_same_verdicts(model)
  expect_same_verdicts(Model { ..model, recorded: [0; 4] })
}

fn expect_same_verdicts(model: Model) {
  var expected = List<List<Clash>>()
  for at, layer in model.layers {
    expected.push(model.work_clashes(at))
    if layer.visit is not none { expected.push(model.visit_clashes(at)) }
  }

  for week in [0, last_week] {
    expect review(model.as_plan(week)).map(it => it.clashes) == expected
  }
}

fn Model.buries(self, cover: Size, buried: Size) -> Bool {
  @work_clashes(cover).any(clash => clash is :buries(i, _) and i == buried)
}

// It's buried, or else it or a layer beneath it buries something, and has to come out.
fn Model.is_doomed(self, at: Size) -> Bool {
  layer = @layers[at]
  for cover, other in @layers {
    is_same_lane = other.is_next_door == layer.is_next_door and other.is_attic == layer.is_attic
    for buried in 0..cover {
      if is_same_lane and (buried == at or cover <= at) and @buries(cover, buried) { return true }
    }
  }

  false
}

test "the jobs that are at risk agree with the model" (model: Model) {
  plan = model.as_plan(0)
  for job in review(plan) {
    is_at_risk = standing_of(plan, job, 0) is :at_risk(_, _)
    is_open = not model.is_recorded(job.at, job.job.part)
    expect is_at_risk == (is_open and job.clashes.is_empty() and model.is_doomed(job.at))
  }
}

fn Model.hours_of(self, at: Size, part: Part) -> List<Int> {
  if part == :work { @layers[at].hours() } else { @layers[at].visit_hours() }
}

fn Model.is_due(self, at: Size, part: Part, reached: Int) -> Bool {
  not @is_recorded(at, part) and @hours_of(at, part).all(hour => hour < reached)
}

test "what would have been clear is unconfirmed or on hold just as in the model" (
  model: Model,
  reached: u8,
) {
  plan = model.as_plan(0)
  for job in review(plan) {
    (at, part) = (job.at, job.job.part)
    due = model.under(at, part).filter(it => model.is_due(it.0, it.1, reached))
    expected = if standing_of(plan, job, 0) != :clear {
      standing_of(plan, job, 0)
    } else if model.is_due(at, part, reached) {
      Standing.unconfirmed
    } else if due.min_by(it => model.hours_of(it.0, it.1)[0]) is some(oldest) {
      Standing.on_hold(oldest.0, oldest.1)
    } else {
      Standing.clear
    }

    expect standing_of(plan, job, reached) == expected
  }
}

fn hours_drawn(bookings: [Booking]) -> List<Int> {
  bookings
    .flat_map(it => it.shifts())
    .flat_map(it => List.filled_by(it.to - it.from, n => it.from + n))
}

test "the rows for crews, the machine and the inspector agree with the model" (
  model: Model,
  crew: Crew,
) {
  plan = model.as_plan(0)
  expect hours_drawn(demand.of_crew(plan, crew))
    == model.layers.filter(it => it.crew == crew).flat_map(it => it.hours())
  expect hours_drawn(demand.of_blower(plan))
    == model.layers.filter(it => it.is_blown()).flat_map(it => it.hours())
  expect hours_drawn(demand.of_inspector(plan)) == model.layers.flat_map(it => it.visit_hours())
}

test "all went as planned records what going down the list by hand would" (
  model: Model,
  reached: u8,
) {
  var by_hand = model.as_plan(0), at_one_go = model.as_plan(0), count = 0
  listed = review(by_hand).sorted_by(it => it.booking.start).map(it => it.job)
  for job in listed {
    now = review(by_hand).first_where(it => it.job == job) else panic("no job has gone")
    may = model.under(now.at, job.part)
      .all(it => by_hand.record(Job { layer: by_hand.layers[it.0].id, part: it.1 }) is not none)
    if may and standing_of(by_hand, now, 2 * Int(reached)) == :unconfirmed {
      by_hand.confirm(job, 2 * Int(reached))
      count += 1
    }
  }

  expect confirm_as_planned(edit at_one_go, 2 * Int(reached)) == count
  expect at_one_go == by_hand
}
