import ../sample
import ./materials { Wait }
import ./refusal { Refusal }
import ./review { newly_clashing, review }

test "a new house moves and upsets nothing, and only needs its residents to agree" {
  before = sample.plan(0)
  var after = copy before
  add_usual_house(edit after, "New", each(0, 13, 79))

  expect after.layers[..before.layers.size] == before.layers
  expect newly_clashing(before, after) == []
  added = review(after).filter(it => it.at >= before.layers.size)
  expect added.size == 13 and added.flat_map(it => it.clashes) == [:residents_home]
}

test "a layer that can never be clear goes after the rest of its lane" {
  var wall = Plan(0)
  house = wall.add_house("A")
  wool = add_layer(edit wall, house, :wall, :batts, 0) else panic("no house")
  wall.set_inspection(wool, Booking { start: 0, labor: 2 })
  add_layer(edit wall, house, :wall, :paint, 0)
  expect wall.layers[1].work.start >= 6
}

test "asking again for an inspection leaves the one that's booked where it is" {
  var wall = Plan(0)
  wool = add_layer(edit wall, wall.add_house("A"), :wall, :batts, 0) else panic("no house")
  wall.set_inspection(wool, Booking { start: 30, labor: 3 })
  require_inspection(edit wall, wool, 0)
  expect wall.layers[0].inspection == Booking { start: 30, labor: 3 }
}

test "an inspection isn't booked in the past, even if the inspector is never free" {
  var wall = Plan(0)
  wool = add_layer(edit wall, wall.add_house("A"), :wall, :batts, 0) else panic("no house")
  for week in 1..=12 {
    other = add_layer(edit wall, wall.add_house("B"), :wall, :paint, 0) else panic("no house")
    wall.set_inspection(other, Booking { start: week * 40, labor: 40 })
  }

  require_inspection(edit wall, wool, 40)
  expect wall.layers[0].inspection == Booking { start: 40, labor: 2 }
}

test "no layer is added to a house that another tab has just removed" {
  var emptied = Plan(0)
  house = emptied.add_house("A")
  emptied.remove_house(house)
  add_layer(edit emptied, house, :wall, :batts, 0)
  expect emptied.layers == []
}

test "a new house's jobs keep out of each other's closed hours" {
  var fresh = Plan(0)
  fresh.set_wait(each(Material.cellulose, Material.compound, Material.fire_coat), Wait {
    reentry: 30,
  })

  add_usual_house(edit fresh, "New", each(0, 13, 36))
  expect review(fresh).flat_map(it => it.clashes) == [:residents_home, :residents_home]
}

test "a new layer and a new inspection wait for the house to reopen" {
  var foamed = Plan(0)
  house = foamed.add_house("A")
  foam = add_layer(edit foamed, house, :crawl, :foam, 0) else panic("no house")
  add_layer(edit foamed, house, :attic, :baffles, 0)
  require_inspection(edit foamed, foam, 0)
  expect foamed.layers[1].work.start == 12 and foamed.layers[0].inspection?.start == 12
}

test "a repair of blown material waits for the machine, and goes to the crew whose work failed" {
  var wall = Plan(0)
  cellulose = wall.add_layer(wall.add_house("A"), :wall, :cellulose, Booking { start: 0, labor: 6 })
  _ = wall.add_layer(wall.add_house("B"), :attic, :loose_fill, Booking { start: 26, labor: 5 })
  wall.assign(cellulose, :finishers)
  wall.set_inspection(cellulose, Booking { start: 24, labor: 2 })
  wall.confirm(Job { layer: cellulose, part: :work }, 82)
  before = copy wall
  visit = Job { layer: cellulose, part: :inspection }
  expect record_failure(edit wall, visit, 81, 26) fails Refusal.not_over(82)

  // The repair ends on Friday at 9 am, and dries over the weekend.
  record_failure(edit wall, visit, 82, 26)
  expect wall.layers[0].crew == :finishers
    and wall.layers[0].work == Booking { start: 31, labor: 2 }
  expect wall.layers[0].inspection == Booking { start: 40, labor: 2 }
  wall.take_back(visit)
  expect wall == before
}
