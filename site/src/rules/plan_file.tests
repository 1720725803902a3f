import ../sample
import ./materials { Wait }

fn edited_sample() -> Plan {
  var plan = sample.plan(7)
  plan.set_wait(:foam, Wait { drying: 0, reentry: none })
  plan.set_wait(:paint, Wait { drying: 336, reentry: 0 })
  plan.rename_house(plan.houses[0].id, `1 "Érable" \ 通り`)
  plan.remove_house(plan.houses[2].id)
  plan
}

expect parse(write(edited_sample())) == edited_sample()
expect parse(write(Plan(0))) == Plan(0)

test "a copy that's cut short anywhere is refused" {
  whole = write(edited_sample())
  for size in 0..whole.size { expect parse(whole.first_bytes(size)) is none }
}

test "a copy with a damaged name, a number out of range or a repeated id is refused" {
  (sound, damaged) = each(
    (`"layers"`, `"layerz"`),
    (`"inspection"`, `"inspectoin"`),
    (`"drying":336`, `"drying":337`),
    (`"id":3,`, `"id":2,`),
  )
  expect parse(write(edited_sample()).replace(sound, damaged)) is none
}
