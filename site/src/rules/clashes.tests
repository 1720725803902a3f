import ./hours { Span }

fn slots(start: Int, labor: Int) -> Booking { Booking { start, labor } }

// Sealing on Monday morning, cellulose on Tuesday until 2 pm, and an inspection on Friday morning.
// The wallboard is at position 2.
fn one_wall() -> Plan {
  var plan = Plan(0)
  house = plan.add_house("A")
  _ = plan.add_layer(house, :wall, :air_sealing, slots(0, 4))
  cellulose = plan.add_layer(house, :wall, :cellulose, slots(8, 6))
  _ = plan.add_layer(house, :wall, :wallboard, slots(40, 2))
  plan.set_inspection(cellulose, slots(32, 2))
  plan
}

test "wallboard names each layer that it would bury, and how far along that is" {
  plan = one_wall()
  expect find(plan, 2, :work, slots(2, 2)) == [:buries(0, :under_way), :buries(1, :planned)]
  expect find(plan, 2, :work, slots(29, 2)) == [:buries(1, :drying)]
  expect find(plan, 2, :work, slots(30, 2)) == [:buries(1, :uninspected)]
  expect find(plan, 2, :work, slots(33, 2)) == [:buries(1, :uninspected)]
  expect find(plan, 2, :work, slots(34, 2)) == []
}

test "an inspection has to wait until the layer is dry" {
  expect find(one_wall(), 1, :inspection, slots(29, 2)) == [:too_soon_to_inspect]
  expect find(one_wall(), 1, :inspection, slots(30, 2)) == []
}

test "another house shares the crews, the machine and the inspector, but no layers" {
  var plan = one_wall()
  other = plan.add_layer(plan.add_house("B"), :wall, :cellulose, slots(0, 2))
  expect find(plan, 3, :work, slots(0, 8)) == []
  expect find(plan, 3, :work, slots(1, 8)) == [:crew_taken(1, 0), :blower_taken(1, 0)]
  expect find(plan, 3, :inspection, slots(33, 2)) == [:inspector_taken(1, 0)]

  plan.assign(other, :finishers)
  expect find(plan, 3, :work, slots(1, 8)) == [:blower_taken(1, 0)]
}

test "absences that touch count as one, and a gap of an hour between them doesn't" {
  var plan = Plan(0)
  house = plan.add_house("A")
  _ = plan.add_layer(house, :crawl, :foam, slots(0, 4))
  plan.add_absence(house, Span { from: 21, to: 36 })
  plan.add_absence(house, Span { from: 8, to: 20 })
  expect find(plan, 0, :work, slots(0, 4)) == [:residents_home]

  plan.add_absence(house, Span { from: 20, to: 21 })
  expect find(plan, 0, :work, slots(0, 4)) == []
  expect find(plan, 0, :work, slots(1, 4)) == [:residents_home]
}

test "a double booking names every job that it meets, whether earlier or later in the plan" {
  var plan = Plan(0)
  for start in [0, 20, 3, 6] {
    fill = plan.add_layer(plan.add_house("A"), :attic, :loose_fill, slots(start, 4))
    plan.set_inspection(fill, slots(40 + start, 4))
  }

  expect find(plan, 2, :work, slots(3, 4))
    == [:crew_taken(0, 0), :blower_taken(0, 0), :crew_taken(3, 0), :blower_taken(3, 0)]
  expect find(plan, 2, :inspection, slots(43, 4))
    == [:inspector_taken(0, 0), :inspector_taken(3, 0)]
}
