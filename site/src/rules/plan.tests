import ../helpers {
  baffles_job, fill_job, march, march_at, recorded_attic, sealing_job, the_attic, visit_job,
}

const monday = Booking { start: 0, labor: 8 }
const tuesday = Booking { start: 8, labor: 8 }
const friday = Booking { start: 32, labor: 8 }

test "moving the wool past the wallboard leaves the wallboard and the inspection where they were" {
  var plan = Plan(0)
  house = plan.add_house("A")
  wool = plan.add_layer(house, :wall, :batts, monday)
  board = plan.add_layer(house, :wall, :wallboard, tuesday)
  plan.set_inspection(wool, tuesday)

  plan.rebook(Job { layer: wool, part: :work }, friday)
  expect plan.booking(Job { layer: wool, part: :work }) == friday
  expect plan.booking(Job { layer: wool, part: :inspection }) == tuesday
  expect plan.booking(Job { layer: board, part: :work }) == tuesday
}

test "a saved plan reads back, unless two of its layers have the same id" {
  var plan = Plan(0)
  house = plan.add_house("A")
  _ = plan.add_layer(house, :wall, :batts, monday)
  _ = plan.add_layer(house, :wall, :wallboard, tuesday)
  plan.set_wait(:foam, Wait { drying: 1 })

  saved = json.encode(plan)
  expect json.try_decode<Plan>(saved) == plan
  expect json.try_decode<Plan>(saved.replace(`"id":3`, `"id":2`)) is none
}

test "a layer can go beneath another, or on top" {
  var plan = Plan(0)
  house = plan.add_house("A")
  wool = plan.add_layer(house, :wall, :batts, monday)
  board = plan.add_layer(house, :wall, :wallboard, tuesday)
  sheet = plan.add_layer(house, :wall, :membrane, friday)

  plan.restack(sheet, board)
  expect plan.lane(house, :wall).map(it => it.id) == [wool, sheet, board]
  plan.restack(wool, none)
  expect plan.lane(house, :wall).map(it => it.id) == [sheet, board, wool]
}

test "edited waits last through another edit and a change of week, until they're reset" {
  var plan = Plan(0)
  plan.set_wait(:foam, Wait { drying: 1 })
  plan.set_wait(:paint, Wait { drying: 2, reentry: 3 })
  plan.show_from(5)
  expect plan.waits.after(:foam) == Wait { drying: 1 }
  expect plan.waits.after(:paint) == Wait { drying: 2, reentry: 3 }

  plan.reset_waits()
  expect plan.waits.after(:foam) == Wait { drying: 12, reentry: 24 } and plan.first_week == 5
}

test "hours away belong to one house, even if its neighbor has the same ones" {
  var plan = Plan(0)
  (a, b) = (plan.add_house("A"), plan.add_house("B"))
  day = Span { from: 8, to: 18 }
  plan.add_absence(a, day)
  plan.add_absence(a, day)
  expect plan.houses.map(it => it.away.size) == [1, 0]

  plan.add_absence(b, day)
  plan.remove_absence(a, day)
  expect plan.houses.map(it => it.away.size) == [0, 1]
}

test "a job can be recorded once it has ended and all that it rests on is recorded" {
  var attic = the_attic()
  expect attic.confirm(sealing_job, march_at(8, 13)) fails Refusal.not_over(march_at(8, 14))
  expect attic.confirm(visit_job, march_at(11, 0)) fails Refusal.rests_on_unrecorded(sealing_job)
  expect attic == the_attic()

  attic.confirm(sealing_job, march_at(8, 14))
  expect attic.confirm(fill_job, march_at(11, 0)) fails Refusal.rests_on_unrecorded(visit_job)
  attic.confirm(visit_job, march_at(9, 10))
  expect [sealing_job, visit_job, baffles_job].map(job => attic.record(job))
    == [:finished, :passed, none]
}

test "records are taken back from the top down" {
  var attic = recorded_attic(3)
  expect attic.take_back(visit_job) fails Refusal.work_rests_on_it(:baffles)
  attic.take_back(baffles_job)
  expect attic.take_back(sealing_job) fails Refusal.inspection_rests_on_it(:air_sealing)
  attic.take_back(visit_job)
  attic.take_back(sealing_job)
  expect attic == the_attic()
}

test "what has no record can still change, over and beside what has" {
  var attic = recorded_attic(1)
  attic.rebook(visit_job, friday)
  attic.drop_inspection(sealing_job.layer)
  attic.set_inspection(sealing_job.layer, friday)
  attic.restack(fill_job.layer, baffles_job.layer)
  attic.remove_layer(baffles_job.layer)
  expect attic.restack(fill_job.layer, sealing_job.layer) fails Refusal.work_rests_on_it(
    :air_sealing
  )
  expect attic.restack(sealing_job.layer, none) fails Refusal.order_stays(:air_sealing)
  expect attic.layers.map(it => it.material) == [:air_sealing, :loose_fill]

  attic.remove_house(attic.houses[0].id)
  expect attic.layers == []
}

test "a saved plan isn't read if a record rests on a job that has none" {
  saved = json.encode(recorded_attic(3))
  expect json.try_decode<Plan>(saved) == recorded_attic(3)
  (sound, damaged) = each(
    (`"has_passed":true`, `"has_passed":false`),
    (`"is_finished":true,"has_passed":true`, `"has_passed":true`),
  )
  expect json.try_decode<Plan>(saved.replace(sound, damaged)) is none
}

const repair_job = Job { layer: 2, part: :work, round: 1 }
const second_visit = Job { layer: 2, part: :inspection, round: 1 }

fn failed_attic() -> Plan {
  var attic = recorded_attic(1)
  attic.fail_inspection(visit_job, march_at(9, 10), march(9, 14, 2), march(10, 8, 2))
  attic
}

test "a failure keeps its work and its visit as they were, whatever becomes of the repair" {
  var attic = failed_attic()
  attic.assign(2, :finishers, round: 1)
  attic.rebook(repair_job, friday)
  expect attic.booking(sealing_job) == march(8, 8, 6) and attic.booking(visit_job) == march(9, 8, 2)
  expect attic.layers[0].crew_in(0) == :sealers and attic.layers[0].crew_in(1) == :finishers
  expect attic.rebook(visit_job, friday) fails Refusal.closed_off(:failed)
  expect attic.assign(2, :finishers) fails Refusal.closed_off(:finished)
  expect attic.drop_inspection(2) fails Refusal.inspection_stays(:air_sealing)
  expect attic.remove_layer(2) fails Refusal.layer_stays(:air_sealing)
  expect attic.restack(3, 2) fails Refusal.work_rests_on_it(:air_sealing)
  expect attic.confirm(baffles_job, march_at(11, 0)) fails Refusal.rests_on_unrecorded(repair_job)
  expect json.try_decode<Plan>(json.encode(attic)) == attic

  attic.take_back(visit_job)
  expect attic == recorded_attic(1)
}

test "a failure can't be taken back once its repair is recorded" {
  var attic = failed_attic()
  expect attic.take_back(sealing_job) fails Refusal.inspection_rests_on_it(:air_sealing)
  attic.confirm(repair_job, march_at(11, 0))
  expect attic.take_back(visit_job) fails Refusal.repair_rests_on_it(:air_sealing)
  attic.fail_inspection(second_visit, march_at(11, 0), march(11, 8, 2), march(12, 8, 2))
  expect attic.take_back(visit_job) fails Refusal.repair_rests_on_it(:air_sealing)

  for job in [second_visit, repair_job, visit_job] { attic.take_back(job) }
  expect attic == recorded_attic(1)
}

test "a change to a repair that another tab has removed doesn't fall on the work before it" {
  var attic = recorded_attic(1)
  attic.rebook(repair_job, friday)
  attic.rebook(second_visit, friday)
  attic.assign(2, :finishers, round: 1)
  attic.confirm(second_visit, march_at(11, 0))
  attic.take_back(repair_job)
  expect attic == recorded_attic(1)
}

test "putting work off moves a repair and its new visit, and no job that has a record" {
  var attic = failed_attic(), expected = failed_attic()
  from_monday = Postponement { from: march_at(8, 0), days: 3, house: none }
  expect from_monday.jobs_to_move(attic) == 4
  attic.put_off(from_monday)
  expected.rebook(repair_job, march(12, 14, 2))
  expected.rebook(second_visit, march(15, 8, 2))
  expected.rebook(baffles_job, march(12, 10, 4))
  expected.rebook(fill_job, march(15, 9, 5))
  expect attic == expected
}

test "as many jobs are put off as were counted, even if other weeks are shown by then" {
  var attic = the_attic()
  from_tuesday = Postponement { from: march_at(9, 0), days: 1, house: 1 }
  expect from_tuesday.jobs_to_move(attic) == 3
  attic.show_from(attic.first_week + each(0, 5))
  attic.put_off(from_tuesday)
  expect [sealing_job, visit_job, baffles_job, fill_job].map(
    job => attic.booking(job) != the_attic().booking(job)
  ) == [false, true, true, true]
}
