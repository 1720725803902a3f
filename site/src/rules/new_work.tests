import ../sample
import ./review { newly_clashing, review }

test "a new house moves and upsets nothing, and only needs its residents to agree" {
  before = sample.plan(0)
  var after = copy before
  add_usual_house(edit after, "New", each(0, 13, 79))

  expect after.layers[..before.layers.size] == before.layers
  expect newly_clashing(before, after) == []
  added = review(after).filter(it => it.at >= before.layers.size)
  expect added.size == 13 and added.flat_map(it => it.clashes) == [:residents_home]
}

test "a layer that can never be clear goes after the rest of its lane" {
  var wall = Plan(0)
  house = wall.add_house("A")
  wool = add_layer(edit wall, house, :wall, :batts, 0)
  wall.set_inspection(wool, Booking { start: 0, labor: 2 })
  add_layer(edit wall, house, :wall, :paint, 0)
  expect wall.layers[1].work.start >= 6
}
