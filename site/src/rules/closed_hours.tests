import ./hours { Booking }
import ./job { Job }

// The foam closes the house from hour 8 to 36, and the residents are away from 10 to 30.
fn foamed_house() -> Plan {
  var foamed = Plan(0)
  house = foamed.add_house("A")
  _ = foamed.add_layer(house, :crawl, :foam, Booking { start: 0, labor: 4 })
  foamed.add_absence(house, Span { from: 10, to: 30 })
  foamed
}

test "residents who leave late and come back early are caught at both ends" {
  foamed = foamed_house()
  expect caught_spans(foamed, foamed.houses[0], :all_work)
    == [Span { from: 8, to: 10 }, Span { from: 30, to: 36 }]
}

test "work with no record can be left out, and so can the hours that are over" {
  var foamed = foamed_house()
  expect caught_spans(foamed, foamed.houses[0], :recorded_work) == []
  foamed.confirm(Job { layer: foamed.layers[0].id, part: :work }, 12)
  expect caught_spans(foamed, foamed.houses[0], :recorded_work, from: 33)
    == [Span { from: 33, to: 36 }]
}
