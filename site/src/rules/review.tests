import ../helpers { one_lane }
import ./materials { Wait }

// A borate wash on Monday morning, a vapor retarder that afternoon, and wool on Tuesday morning.
fn one_wall() -> Plan {
  var plan = Plan(0)
  house = plan.add_house("A")
  _ = plan.add_layer(house, :wall, :borate, Booking { start: 0, labor: 4 })
  _ = plan.add_layer(house, :wall, :membrane, Booking { start: 4, labor: 4 })
  _ = plan.add_layer(house, :wall, :batts, Booking { start: 8, labor: 4 })
  plan
}

test "a job that trades one clash for another is named" {
  var before = one_wall()
  before.set_wait(:borate, Wait { drying: 0 })
  before.set_wait(:membrane, Wait { drying: 24 })

  // With the usual waits back, the wool buries the borate and no longer the vapor retarder.
  var after = copy before
  after.reset_waits()
  expect review(before)[2].clashes == [:buries(1, :drying)]
  expect review(after)[2].clashes == [:buries(0, :drying)]
  expect newly_clashing(before, after).map(it => it.layer.material) == [:membrane, :batts]
}

test "a clash isn't new because the buried layer is at another stage, or another position" {
  var before = one_wall()
  before.set_wait(:membrane, Wait { drying: 24 })
  var after = copy before
  after.remove_layer(before.layers[0].id)
  after.rebook(Job { layer: before.layers[1].id, part: :work }, Booking { start: 6, labor: 4 })
  expect review(before)[2].clashes == [:buries(0, :drying), :buries(1, :drying)]
  expect review(after)[1].clashes == [:buries(0, :under_way)]
  expect newly_clashing(before, after) == []
}

test "a job that has just been added isn't among those that were upset" {
  before = one_wall()
  var after = copy before
  _ = after.add_layer(before.houses[0].id, :attic, :loose_fill, Booking { start: 8, labor: 4 })
  expect newly_clashing(before, after).map(it => it.layer.material) == [:batts]
}

test "a job that already clashes is still named when it gains another clash" {
  before = one_lane(:wall, [(:membrane, 0, 4), (:batts, 4, 8), (:wallboard, 8, 8)])
  after = one_lane(:wall, [(:membrane, 20, 4), (:batts, 4, 8), (:wallboard, 8, 8)])
  expect newly_clashing(before, after).map(it => it.layer.material) == [:batts, :wallboard]
}

test "what goes on too soon is torn out with all that lies over it, from the outside in" {
  plan = one_lane(:wall, [
    (:borate, 16, 4), (:batts, 32, 4), (:wallboard, 0, 8), (:compound, 8, 4), (:paint, 40, 4),
  ])
  expect damage(plan, review(plan)[2]).map(it => it.material) == [:paint, :compound, :wallboard]
}

test "a layer that went over two unfinished ones is only torn out once" {
  plan = one_lane(:wall, [(:membrane, 16, 4), (:batts, 32, 4), (:wallboard, 0, 8), (:paint, 24, 4)])
  expect damage(plan, review(plan)[2]).map(it => it.material) == [:paint, :wallboard]
  expect damage(plan, review(plan)[1]) == []
}
