// A plain model of the brief, which walks along the clock. It calls none of the rules' code, so it
// doesn't share a slip in a helper that both the code and its claims rely on.
import ./clashes { Clash }
import ./confirming { confirm_as_planned }
import ./demand
import ./hours { Booking, Span, last_week }
import ./job { Job, Part, latest_job }
import ./layers { Stage }
import ./materials { Crew, Material, Wait, Zone }
import ./plan { Plan }
import ./postponement { DaysLost, Postponement }
import ./residents { is_all_clear, newly_caught, notice_for }
import ./review { review }
import ./standing { Standing, standing_of }

type Start = Int where 0 <= it < 80
type Hours = Int where 1 <= it <= 12
type Delay = Int where 0 <= it <= 72
type Pick = Int where 0 <= it < 4

const picks: List<Material> = [:cellulose, :loose_fill, :foam, :wallboard]

// `earlier` is the work and the visit of up to two rounds that failed. A layer only has those if it
// has a visit, and all that's beneath it is recorded.
data Sketch {
  is_next_door: Bool,
  is_attic: Bool,
  pick: Pick,
  crew: Crew,
  start: Start,
  labor: Hours,
  visit: Start?,
  earlier: [(Crew, Start, Start)?; 2],
}

// `recorded` says how many of each lane's jobs have a record, counting from the deepest and leaving
// out the rounds that failed.
data Model {
  layers: [Sketch; 6],
  waits: [(Delay, Delay?); 4],
  away: [(Bool, u8, u8); 3],
  recorded: [Pick; 4],
}

// The hours of the clock in which a job is worked on.
fn worked(start: Int, labor: Int) -> List<Int> {
  var working = List<Int>()
  for day in 0..21 {
    if day % 7 < 5 {
      for hour in 8..16 { working.push(day * 24 + hour) }
    }
  }

  working[start..start + labor]
}

fn Sketch.hours(self) -> List<Int> { worked(@start, @labor) }

fn Sketch.visit_hours(self) -> List<Int> { worked(@visit else return [], 2) }

fn Sketch.finished(self) -> Int { @hours()[@labor - 1] + 1 }

fn Sketch.is_blown(self) -> Bool { picks[@pick] is :cellulose | :loose_fill }

fn Sketch.lane(self) -> Size {
  (if @is_next_door { 2 } else { 0 }) + (if @is_attic { 1 } else { 0 })
}

fn Sketch.parts(self) -> List<Part> {
  if @visit is none { [:work] } else { [:work, :inspection] }
}

// The jobs that this one rests on, from the deepest.
fn Model.under(self, at: Size, part: Part) -> List<(Size, Part)> {
  var found = List<(Size, Part)>()
  for i, other in @layers[..at] {
    if other.lane() == @layers[at].lane() { found.extend(other.parts().map(it => (i, it))) }
  }

  if part == :inspection { found.push((at, :work)) }
  found
}

fn Model.is_recorded(self, at: Size, part: Part) -> Bool {
  @under(at, part).size < @recorded[@layers[at].lane()]
}

// Each round as a layer of its own, with the last one last.
fn Model.rounds(self, at: Size) -> List<Sketch> {
  layer = @layers[at]
  if layer.visit is none or @under(at, :work).size > @recorded[layer.lane()] { return [layer] }
  layer.earlier
      .filter_map(it => it)
      .map(it => Sketch { ..layer, crew: it.0, start: it.1, labor: 3, visit: it.2 })
    + [layer]
}

// Every round of every layer, with its position and its number.
fn Model.all_rounds(self) -> List<(Size, Size, Sketch)> {
  var found = List<(Size, Size, Sketch)>()
  for at in 0..@layers.size {
    for round, sketch in @rounds(at) { found.push((at, round, sketch)) }
  }

  found
}

fn Model.other_rounds(self, at: Size) -> List<(Size, Size, Sketch)> {
  @all_rounds().filter(it => it.0 != at or it.1 + 1 < @rounds(at).size)
}

fn Model.fails_later(self, at: Size, hour: Int) -> Bool {
  @other_rounds(at).any(it => it.0 == at and it.2.visit_hours().any(visited => visited >= hour))
}

fn meet(a: [Int], b: [Int]) -> Bool { a.any(hour => b.has(hour)) }

fn Model.stage(self, at: Size, hour: Int) -> Stage {
  rounds = @rounds(at)
  var round = 0
  while round + 1 < rounds.size and rounds[round].visit_hours().all(it => it < hour) {
    if hour < rounds[round + 1].hours()[0] { return :failed }
    round += 1
  }

  layer = rounds[round]
  dry = layer.finished() + @waits[layer.pick].0
  if round == 0 and layer.hours().all(it => it >= hour) { return :planned }
  if layer.hours().any(it => it >= hour) { return :under_way }
  if hour < dry { return :drying }
  if round + 1 < rounds.size { return :uninspected }
  counts = @is_recorded(at, :inspection)
    or layer.visit_hours().all(it => it >= dry and not @fails_later(at, it))
  if counts and layer.visit_hours().all(it => it < hour) { :done } else { :uninspected }
}

fn Model.is_away(self, house: Bool, hour: Int) -> Bool {
  @away.any(((is_next_door, from, hours)) => is_next_door == house and 0 <= hour - from < hours)
}

fn Model.is_anyone_home(self, layer: Sketch) -> Bool {
  reentry = @waits[layer.pick].1 else return false
  for hour in layer.hours()[0]..layer.finished() + reentry {
    if not @is_away(layer.is_next_door, hour) { return true }
  }

  false
}

// The rounds that have this layer's house closed in any of these hours.
fn Model.closers(self, layer: Sketch, hours: [Int]) -> List<(Size, Size)> {
  var found = List<(Size, Size)>()
  for (i, round, other) in @all_rounds() {
    reentry = @waits[other.pick].1 else continue
    is_closed = hours.any(hour => other.hours()[0] <= hour < other.finished() + reentry)
    if other.is_next_door == layer.is_next_door and is_closed { found.push((i, round)) }
  }

  found
}

fn Model.work_clashes(self, at: Size) -> List<Clash> {
  if @is_recorded(at, :work) { return [] }
  layer = @layers[at]
  var found = List<Clash>()
  for i, other in @layers[..at] {
    stage = @stage(i, layer.hours()[0])
    is_same_lane = other.is_next_door == layer.is_next_door and other.is_attic == layer.is_attic
    if is_same_lane and stage != :done { found.push(:buries(i, stage)) }
  }

  for (i, round, other) in @other_rounds(at) {
    if not meet(layer.hours(), other.hours()) { continue }
    if other.crew == layer.crew { found.push(:crew_taken(i, round)) }
    if other.is_blown() and layer.is_blown() { found.push(:blower_taken(i, round)) }
  }

  if @is_anyone_home(layer) { found.push(:residents_home) }
  if @fails_later(at, layer.hours()[0]) { found.push(:before_failure) }
  for (i, round) in @closers(layer, layer.hours()) {
    if @layers[i].pick != layer.pick { found.push(:house_closed(i, round)) }
  }

  found
}

fn Model.visit_clashes(self, at: Size) -> List<Clash> {
  if @is_recorded(at, :inspection) { return [] }
  layer = @layers[at]
  var found = List<Clash>()
  if layer.visit_hours()[0] < layer.finished() + @waits[layer.pick].0 {
    found.push(:too_soon_to_inspect)
  }

  for (i, round, other) in @other_rounds(at) {
    if meet(layer.visit_hours(), other.visit_hours()) { found.push(:inspector_taken(i, round)) }
  }

  if @fails_later(at, layer.visit_hours()[0]) { found.push(:before_failure) }
  for (i, round) in @closers(layer, layer.visit_hours()) { found.push(:house_closed(i, round)) }
  found
}

fn Sketch.booked_work(self, week: Int) -> Booking {
  Booking { start: week * 40 + @start, labor: @labor }
}

fn Sketch.booked_visit(self, week: Int) -> Booking? {
  Booking { start: week * 40 + (try @visit), labor: 2 }
}

fn Model.as_plan(self, week: Int) -> Plan {
  later = (week + 3) * 168
  var plan = Plan(week)
  (here, next_door) = (plan.add_house("A"), plan.add_house("B"))
  for pick, (drying, reentry) in @waits { plan.set_wait(picks[pick], Wait { drying, reentry }) }
  for (is_next_door, leaves, hours) in @away {
    from = week * 168 + leaves
    plan.add_absence(if is_next_door { next_door } else { here }, Span { from, to: from + hours })
  }

  for at, layer in @layers {
    house = if layer.is_next_door { next_door } else { here }
    zone = if layer.is_attic { Zone.attic } else { :wall }
    rounds = @rounds(at)
    id = plan.add_layer(house, zone, picks[layer.pick], rounds[0].booked_work(week))
    plan.set_inspection(id, rounds[0].booked_visit(week))
    for round, sketch in rounds {
      plan.assign(id, sketch.crew, round: round)
      next = rounds.get(round + 1) else break
      visit = next.booked_visit(week) else panic("only a layer with a visit has failed")
      plan.confirm(Job { layer: id, part: :work, round }, later)
      plan.fail_inspection(
        Job { layer: id, part: :inspection, round },
        later,
        next.booked_work(week),
        visit,
      )
    }

    for part in layer.parts() {
      if @is_recorded(at, part) {
        plan.confirm(Job { layer: id, part, round: rounds.size - 1 }, later)
      }
    }
  }

  plan
}

test "every verdict agrees with the model, at either end of the calendar" (model: Model) {
  expect_same_verdicts(model)
  var unrecorded = Model { ..model, recorded: [0; 4] }
  for edit layer in unrecorded.layers { layer.earlier = [none, none] }
  expect_same_verdicts(unrecorded)
}

fn expect_same_verdicts(model: Model) {
  var expected = List<List<Clash>>()
  for at, layer in model.layers {
    for _ in 1..model.rounds(at).size { expected.append([[], []]) }
    expected.push(model.work_clashes(at))
    if layer.visit is not none { expected.push(model.visit_clashes(at)) }
  }

  for week in [0, last_week] {
    expect review(model.as_plan(week)).map(it => it.clashes) == expected
  }
}

fn Model.buries(self, cover: Size, buried: Size) -> Bool {
  @work_clashes(cover).any(clash => clash is :buries(i, _) and i == buried)
}

// It's buried, or else it or a layer beneath it buries something, and has to come out.
fn Model.is_doomed(self, at: Size) -> Bool {
  layer = @layers[at]
  for cover, other in @layers {
    is_same_lane = other.is_next_door == layer.is_next_door and other.is_attic == layer.is_attic
    for buried in 0..cover {
      if is_same_lane and (buried == at or cover <= at) and @buries(cover, buried) { return true }
    }
  }

  false
}

test "the jobs that are at risk agree with the model" (model: Model) {
  plan = model.as_plan(0)
  for job in review(plan) {
    is_at_risk = standing_of(plan, job, 0) is :at_risk(_, _)
    is_open =
      job.job.round + 1 == model.rounds(job.at).size and not model.is_recorded(job.at, job.job.part)
    expect is_at_risk == (is_open and job.clashes.is_empty() and model.is_doomed(job.at))
  }
}

fn Model.hours_of(self, at: Size, part: Part) -> List<Int> {
  if part == :work { @layers[at].hours() } else { @layers[at].visit_hours() }
}

fn Model.is_due(self, at: Size, part: Part, reached: Int) -> Bool {
  not @is_recorded(at, part) and @hours_of(at, part).all(hour => hour < reached)
}

test "what would have been clear is unconfirmed or on hold just as in the model" (
  model: Model,
  reached: u8,
) {
  plan = model.as_plan(0)
  for job in review(plan) {
    (at, part) = (job.at, job.job.part)
    due = model.under(at, part).filter(it => model.is_due(it.0, it.1, reached))
    expected = if standing_of(plan, job, 0) != :clear {
      standing_of(plan, job, 0)
    } else if model.is_due(at, part, reached) {
      Standing.unconfirmed
    } else if due.min_by(it => model.hours_of(it.0, it.1)[0]) is some(oldest) {
      Standing.on_hold(oldest.0, oldest.1)
    } else {
      Standing.clear
    }

    expect standing_of(plan, job, reached) == expected
  }
}

// The hours in which a house's recorded work and repairs keep its residents out.
fn Model.kept_out(self, is_next_door: Bool) -> List<Int> {
  var found = List<Int>()
  for (at, round, sketch) in @all_rounds() {
    reentry = @waits[sketch.pick].1 else continue
    is_open = round + 1 == @rounds(at).size and not @is_recorded(at, :work)
    if is_open or sketch.is_next_door != is_next_door { continue }
    for hour in sketch.hours()[0]..sketch.finished() + reentry { found.push(hour) }
  }

  found
}

fn Model.caught(self, is_next_door: Bool, reached: Int) -> List<Int> {
  @kept_out(is_next_door).filter(hour => hour >= reached and not @is_away(is_next_door, hour))
}

test "the notices about residents, and the warnings of a change, agree with the model" (
  model: Model,
  other: Model,
  reached: u8,
) {
  changed = Model { ..model, waits: other.waits, away: other.away }
  (before, after) = (model.as_plan(0), changed.as_plan(0))
  for i, is_next_door in [false, true] {
    (known, caught) = (model.caught(is_next_door, reached), changed.caught(is_next_door, reached))
    back = changed.kept_out(is_next_door).max().map(hour => hour + 1)
    expect notice_for(after, after.houses[i], reached).map(hour => Int(hour))
      == if caught.is_empty() { none } else { back }
    expect newly_caught(before, after, reached).has(after.houses[i])
      == caught.any(hour => not known.has(hour))
    if not caught.is_empty() { expect not is_all_clear(after, review(after), reached) }
  }
}

fn hours_drawn(bookings: [Booking]) -> List<Int> {
  bookings
    .flat_map(it => it.shifts())
    .flat_map(it => List.filled_by(it.to - it.from, n => it.from + n))
}

test "the rows for crews, the machine and the inspector agree with the model" (
  model: Model,
  crew: Crew,
) {
  plan = model.as_plan(0)
  rounds = model.all_rounds().map(it => it.2)
  expect hours_drawn(demand.of_crew(plan, crew))
    == rounds.filter(it => it.crew == crew).flat_map(it => it.hours())
  expect hours_drawn(demand.of_blower(plan))
    == rounds.filter(it => it.is_blown()).flat_map(it => it.hours())
  expect hours_drawn(demand.of_inspector(plan)) == rounds.flat_map(it => it.visit_hours())
}

test "all went as planned records what going down the list by hand would" (
  model: Model,
  reached: u8,
) {
  var by_hand = model.as_plan(0), at_one_go = model.as_plan(0), count = 0
  listed = review(by_hand).sorted_by(it => it.booking.start).map(it => it.job)
  for job in listed {
    now = review(by_hand).first_where(it => it.job == job) else panic("no job has gone")
    may = model.under(now.at, job.part)
      .all(it => by_hand.record(latest_job(by_hand.layers[it.0], it.1)) is not none)
    if may and standing_of(by_hand, now, 2 * Int(reached)) == :unconfirmed {
      by_hand.confirm(job, 2 * Int(reached))
      count += 1
    }
  }

  expect confirm_as_planned(edit at_one_go, 2 * Int(reached)) == count
  expect at_one_go == by_hand
}

test "each layer's stage agrees with the model at any hour" (model: Model, hour: u8) {
  plan = model.as_plan(0)
  for at, layer in plan.layers {
    expect layer.stage_at(plan.waits, hour) == model.stage(at, hour)
  }
}

type Weekday = Int where 0 <= it < 10

// Where a job starts once it has stepped along the calendar to the same time, some weekdays later.
fn weekdays_later(start: Int, days: Int) -> Int {
  var hour = worked(start, 1)[0]
  for _ in 0..days {
    hour += 24
    while hour / 24 % 7 >= 5 { hour += 24 }
  }

  worked(0, 120).find(hour) else panic("that's a working hour of the three weeks")
}

test "putting work off moves the jobs that it does in the model, and counts them" (
  model: Model,
  weekday: Weekday,
  days: DaysLost,
  is_next_door: Bool?,
) {
  midnight = [0, 1, 2, 3, 4, 7, 8, 9, 10, 11][weekday] * 24
  var plan = model.as_plan(0), expected = model.as_plan(0), count = 0
  for at, layer in model.layers {
    if is_next_door is some(chosen) and chosen != layer.is_next_door { continue }
    for part in layer.parts() {
      hours = model.hours_of(at, part)
      if model.is_recorded(at, part) or hours[0] < midnight { continue }
      start = if part == :work { layer.start } else { layer.visit else panic("it has a visit") }
      moved = Booking { start: weekdays_later(start, days), labor: hours.size }
      expected.rebook(latest_job(plan.layers[at], part), moved)
      count += 1
    }
  }

  house = is_next_door.map(it => plan.houses[if it { 1 } else { 0 }].id)
  postponement = Postponement { from: midnight, days, house }
  expect postponement.jobs_to_move(plan) == count
  plan.put_off(postponement)
  expect plan == expected
}
