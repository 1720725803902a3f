const monday = Booking { start: 0, labor: 8 }
const tuesday = Booking { start: 8, labor: 8 }
const friday = Booking { start: 32, labor: 8 }

test "moving the wool past the wallboard leaves the wallboard and the inspection where they were" {
  var plan = Plan(0)
  house = plan.add_house("A")
  wool = plan.add_layer(house, :wall, :batts, monday)
  board = plan.add_layer(house, :wall, :wallboard, tuesday)
  plan.set_inspection(wool, tuesday)

  plan.rebook(Job { layer: wool, part: :work }, friday)
  expect plan.booking(Job { layer: wool, part: :work }) == friday
  expect plan.booking(Job { layer: wool, part: :inspection }) == tuesday
  expect plan.booking(Job { layer: board, part: :work }) == tuesday
}

test "a saved plan reads back, unless two of its layers have the same id" {
  var plan = Plan(0)
  house = plan.add_house("A")
  _ = plan.add_layer(house, :wall, :batts, monday)
  _ = plan.add_layer(house, :wall, :wallboard, tuesday)
  plan.set_wait(:foam, Wait { drying: 1 })

  saved = json.encode(plan)
  expect json.try_decode<Plan>(saved) == plan
  expect json.try_decode<Plan>(saved.replace(`"id":3`, `"id":2`)) is none
}

test "a layer can go beneath another, or on top" {
  var plan = Plan(0)
  house = plan.add_house("A")
  wool = plan.add_layer(house, :wall, :batts, monday)
  board = plan.add_layer(house, :wall, :wallboard, tuesday)
  sheet = plan.add_layer(house, :wall, :membrane, friday)

  plan.restack(sheet, board)
  expect plan.lane(house, :wall).map(it => it.id) == [wool, sheet, board]
  plan.restack(wool, none)
  expect plan.lane(house, :wall).map(it => it.id) == [sheet, board, wool]
}

test "edited waits last through another edit and a change of week, until they're reset" {
  var plan = Plan(0)
  plan.set_wait(:foam, Wait { drying: 1 })
  plan.set_wait(:paint, Wait { drying: 2, reentry: 3 })
  plan.show_from(5)
  expect plan.waits.after(:foam) == Wait { drying: 1 }
  expect plan.waits.after(:paint) == Wait { drying: 2, reentry: 3 }

  plan.reset_waits()
  expect plan.waits.after(:foam) == Wait { drying: 12, reentry: 24 } and plan.first_week == 5
}

test "hours away belong to one house, even if its neighbor has the same ones" {
  var plan = Plan(0)
  (a, b) = (plan.add_house("A"), plan.add_house("B"))
  day = Span { from: 8, to: 18 }
  plan.add_absence(a, day)
  plan.add_absence(a, day)
  expect plan.houses.map(it => it.away.size) == [1, 0]

  plan.add_absence(b, day)
  plan.remove_absence(a, day)
  expect plan.houses.map(it => it.away.size) == [0, 1]
}
