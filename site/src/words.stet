// The sentences in which the page explains its verdicts.
import ./calendar
import ./rules/clashes { Clash }
import ./rules/hours { Booking, Hour, Slot, hour_of }
import ./rules/job { Job, Part, latest_job }
import ./rules/layers { Layer, Stage }
import ./rules/materials { Waits }
import ./rules/offers { slots_searched }
import ./rules/plan { House, Plan }
import ./rules/refusal { Refusal }
import ./rules/review { Reviewed, damage }
import ./rules/standing { Standing }

pub fn list(items: [Text]) -> Text {
  last = items.last() else return ""
  if items.size == 1 { last } else { "{items[..items.size - 1].join(", ")} and {last}" }
}

pub fn title(job: Reviewed) -> Text { title_of(job.layer, job.job) }

fn title_of(layer: Layer, job: Job) -> Text {
  material = layer.material.label
  match (job.part, job.round) {
    (:work, 0) => material
    (:work, 1) => "{material} repair"
    (:work, _) => "{material} repair {job.round}"
    (:inspection, 0) => "{material} inspection"
    (:inspection, _) => "{material} inspection {job.round + 1}"
  }
}

fn noun_of(plan: Plan, job: Job) -> Text {
  title_of(plan.layer(job.layer) else panic("that job is in the plan"), job).lower_ascii()
}

// Names the first of some jobs, and counts the rest.
pub fn jobs(plan: Plan, named: [Reviewed]) -> Text {
  first = named.first() else return ""
  name = "{title(first).lower_ascii()} in the {place(plan, first.layer)}"
  if named.size == 1 {
    name
  } else {
    "{name}, and {(named.size - 1).with_noun("other job", "other jobs")}"
  }
}

pub fn house_name(plan: Plan, layer: Layer) -> Text { plan.house(layer.house)?.name else "" }

pub fn place(plan: Plan, layer: Layer) -> Text { "{house_name(plan, layer)} {layer.zone.noun}" }

pub fn explain(plan: Plan, job: Reviewed, clash: Clash) -> Text {
  match clash {
    :buries(at, stage) => {
      buried = plan.layers[at]
      if buried.has_failed() {
        wait = after_failure(buried, plan.waits, job.booking.begins())
        return "Buries the {buried.material.noun()}, which failed its inspection. {wait}"
      }

      "Buries the {buried.material.noun()}, {unfitness(buried, stage, plan.waits)}."
    }
    :too_soon_to_inspect => {
      dry = calendar.day_and_time(job.layer.dry_at(plan.waits))
      "Too soon to count: the {job.layer.material.noun()} won't be finished and dry until {dry}."
    }
    :before_failure => {
      failed =
        job.layer.failures.map(it => it.visit.ends()).max() else panic("this layer has failed")
      "Too soon: the {job.layer.material.noun()} didn't fail its inspection until {calendar.day_and_time(failed)}."
    }
    :crew_taken(at, round) =>
      taken(plan, job.crew().label.lower_ascii(), at, plan.layers[at].work_in(round))
    :blower_taken(at, round) => taken(plan, "blowing machine", at, plan.layers[at].work_in(round))
    :inspector_taken(at, round) => {
      visit = plan.layers[at].visit_in(round) else panic("only an inspection takes the inspector")
      taken(plan, "inspector", at, visit)
    }
    :residents_home => {
      needed = job.layer.keeps_out(plan.waits, job.booking) else panic("this job keeps nobody out")
      "Residents must be away {calendar.span(needed)}, and haven't agreed to all of that."
    }
    :house_closed(at, round) => {
      closer = plan.layers[at]
      closed =
        closer.keeps_out(plan.waits, closer.work_in(round)) else panic("that job keeps nobody out")
      reopens = calendar.day_and_time(closed.to)
      "The house is closed for the {closer.material.noun()} in the {closer.zone.noun} until {reopens}."
    }
  }
}

pub fn residents_notice(house: House, back: Hour) -> Text {
  "Residents of {house.name} must be away until {calendar.day_and_time(back)}, and haven't agreed to all of that."
}

fn unfitness(layer: Layer, stage: Stage, waits: Waits) -> Text {
  match stage {
    :planned => "which won't be started until {calendar.day_and_time(layer.work.begins())}"
    :under_way => "which won't be finished until {calendar.day_and_time(layer.work.ends())}"
    :drying => "which won't be dry until {calendar.day_and_time(layer.dry_at(waits))}"
    else => if layer.inspection is some(visit) and not layer.is_inspected_too_soon(waits) {
      "which won't be inspected until {calendar.day_and_time(visit.ends())}"
    } else {
      "whose inspection is booked too soon to count"
    }
  }
}

// What a layer that has failed is still waiting for at this hour.
fn after_failure(layer: Layer, waits: Waits, hour: Hour) -> Text {
  visit = layer.inspection else panic("a layer that has failed is inspected again")
  if layer.is_inspected_too_soon(waits) { return "Its new inspection is booked too soon to count." }
  if hour < visit.ends() {
    return "It won't be inspected again until {calendar.day_and_time(visit.ends())}."
  }

  if hour < layer.dry_at(waits) {
    return "Its repair won't be dry until {calendar.day_and_time(layer.dry_at(waits))}."
  }

  "Its repair is booked before that failure."
}

fn taken(plan: Plan, who: Str, at: Size, booking: Booking) -> Text {
  "The {who} is also booked for the {place(plan, plan.layers[at])}, {calendar.span(booking.span())}."
}

// It's none unless the job buries something.
pub fn tear_out(plan: Plan, job: Reviewed) -> Text? {
  lost = damage(plan, job)
  if lost.is_empty() { return none }
  labor = lost.sum(layer => Int(layer.work.labor))
  "Tear out the {list(lost.map(layer => noun_of(plan, latest_job(layer, :work))))}: {labor.with_noun("hour", "hours")} of work lost."
}

pub fn state(standing: Standing) -> Text {
  match standing {
    :clear => "Clear"
    :unconfirmed => "Unconfirmed"
    :on_hold(_, _) => "On hold"
    :at_risk(_, _) => "At risk"
    :clashing => "Clashes"
    :recorded(record) => record.label
  }
}

pub fn why_on_hold(plan: Plan, at: Size, part: Part) -> Text {
  due = latest_job(plan.layers[at], part)
  booking = plan.booking(due) else panic("a job that's due is booked")
  "Waiting for a record of the {noun_of(plan, due)}, {calendar.span(booking.span())}."
}

pub fn why_at_risk(plan: Plan, job: Reviewed, cover: Size, buried: Size) -> Text {
  burial =
    "The {plan.layers[cover].material.noun()} buries the {plan.layers[buried].material.noun()}"
  if buried == job.at { return "{burial}." }
  "{burial}, so the {job.layer.material.noun()} would be torn out."
}

// `from` is where the search began.
pub fn why_no_slot(plan: Plan, job: Reviewed, from: Slot) -> Text {
  for clash in job.clashes {
    if clash is :buries(at, _) and plan.layers[at].is_inspected_too_soon(plan.waits) {
      return "No slot is clear until the {plan.layers[at].material.noun()} inspection is moved later."
    }
  }

  last = from + slots_searched - 1
  searched = "from {calendar.date(hour_of(from))} to {calendar.date(hour_of(last))}"
  if job.job.part == :work and job.layer.keeps_out(plan.waits, job.booking) is not none {
    return "No clear slot {searched} fits the hours that the residents have agreed to be away."
  }

  "No slot is clear {searched}."
}

pub fn why_refused(plan: Plan, refusal: Refusal) -> Text {
  match refusal {
    :closed_off(record) =>
      "That job is recorded as {record.label}, so its time, length and crew can't change."
    :layer_stays(material) =>
      "The work on the {material.noun()} is recorded, so that layer can't be removed."
    :order_stays(material) =>
      "The work on the {material.noun()} is recorded, so that layer keeps its place in the order."
    :inspection_stays(material) =>
      "An inspection of the {material.noun()} is recorded, so inspecting it can't be dropped."
    :work_rests_on_it(material) => "The work on the {material.noun()} is recorded, and can't be left resting on a job that isn't."
    :inspection_rests_on_it(material) => "An inspection of the {material.noun()} is recorded, and can't be left resting on a job that isn't."
    :repair_rests_on_it(material) =>
      "The repair of the {material.noun()} is recorded, so this failure can't be taken back."
    :not_over(hour) => "That job can't be recorded until it ends, {calendar.day_and_time(hour)}."
    :rests_on_unrecorded(job) => "Record the {noun_of(plan, job)} first."
  }
}

pub fn newly_booked(repair: Reviewed, visit: Reviewed) -> Text {
  "The repair is booked for {when_booked(repair)}, and the new inspection for {when_booked(visit)}."
}

fn when_booked(job: Reviewed) -> Text {
  when = calendar.day_and_time(job.booking.begins())
  if job.has_clash() { "{when}, where it clashes" } else { when }
}
