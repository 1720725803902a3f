import ./materials { Wait }

// It's sprayed on Friday from 10 am to 4 pm, which are hours 106 to 112.
const cellulose = Layer {
  id: 1,
  house: 0,
  zone: :wall,
  material: :cellulose,
  crew: :insulators,
  work: Booking { start: 34, labor: 6 },
}

test "drying runs through the weekend" {
  expect cellulose.stage_at(Waits {}, 106) == :planned
  expect cellulose.stage_at(Waits {}, 111) == :under_way
  expect cellulose.stage_at(Waits {}, 112) == :drying
  expect cellulose.stage_at(Waits {}, 159) == :drying
  expect cellulose.stage_at(Waits {}, 160) == :done
}

test "a layer that needs inspecting is done when the inspector leaves" {
  layer = Layer { ..cellulose, inspection: Booking { start: 40, labor: 2 } }
  expect layer.stage_at(Waits {}, 177) == :uninspected
  expect layer.stage_at(Waits {}, 178) == :done
}

test "an inspection of a wet layer never counts" {
  layer = Layer { ..cellulose, inspection: Booking { start: 40, labor: 2 } }
  var waits = Waits {}
  waits.changed[:cellulose] = Wait { drying: 64 }
  expect layer.stage_at(waits, 1000) == :done
  waits.changed[:cellulose] = Wait { drying: 65 }
  expect layer.stage_at(waits, 1000) == :uninspected
}

test "a pass counts whatever the wait becomes, though the layer dries by that wait" {
  passed = Layer {
    ..cellulose,
    inspection: Booking { start: 40, labor: 2 },
    is_finished: true,
    has_passed: true,
  }

  var waits = Waits {}
  waits.changed[:cellulose] = Wait { drying: 100 }
  expect passed.stage_at(waits, 211) == :drying and passed.stage_at(waits, 212) == :done
}

test "foam keeps the residents out from its start until a day after its end" {
  expect Layer { ..cellulose, material: :foam }.keeps_out(Waits {}, cellulose.work)
    == Span { from: 106, to: 136 }
  expect cellulose.keeps_out(Waits {}, cellulose.work) is none
}
