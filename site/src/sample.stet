// The three houses that a first visit begins with. They have three mistakes to find: wallboard over
// wet cellulose, foam with the residents at home, and the blowing machine in two attics at once.
import ./rules/hours { Booking, Span, Week, hours_per_week, slots_per_week }
import ./rules/materials { Crew, Material, Zone }
import ./rules/plan { Plan }
import ./rules/review { review }

// `start` and `inspected` count slots from the first Monday, at eight to a day.
data Step { material: Material, start: Int, labor: Int, inspected: Int?, crew: Crew? }

fn step(
  material: Material,
  start: Int,
  labor: Int,
  inspected: Int? = none,
  crew: Crew? = none,
) -> Step {
  Step { material, start, labor, inspected, crew }
}

pub fn plan(week: Week) -> Plan {
  var sample = Plan(week)
  add_houses(edit sample, week)
  sample
}

// Adds the houses with their work starting in this week, and shows that week.
pub fn add_houses(edit sample: Plan, week: Week) {
  claim identical(sample.waits, old sample.waits)

  sample.show_from(week)
  add_alder_street(edit sample)
  add_birch_lane(edit sample)
  add_cedar_court(edit sample)
}

fn add_alder_street(edit sample: Plan) {
  house = sample.add_house("14 Alder Street")
  add_absence(edit sample, house, 9 * 24 + 8, 10 * 24 + 18)
  add_lane(edit sample, house, :attic, [
    step(:air_sealing, 0, 6, inspected: 8),
    step(:baffles, 10, 4),
    step(:loose_fill, 17, 5),
  ])
  add_lane(edit sample, house, :wall, [
    step(:air_sealing, 14, 4),
    step(:cellulose, 24, 6, inspected: 44),
    step(:wallboard, 34, 8),
    step(:compound, 56, 4),
    step(:paint, 72, 4),
  ])
  add_lane(edit sample, house, :crawl, [
    step(:borate, 24, 4),
    step(:membrane, 36, 4),
    step(:foam, 60, 4, inspected: 74, crew: :finishers),
    step(:fire_coat, 76, 4),
  ])
}

fn add_birch_lane(edit sample: Plan) {
  house = sample.add_house("8 Birch Lane")
  add_absence(edit sample, house, 7 * 24 + 8, 9 * 24 + 12)
  add_lane(edit sample, house, :attic, [
    step(:air_sealing, 18, 6, inspected: 26),
    step(:baffles, 28, 4),
    step(:loose_fill, 56, 6),
  ])
  add_lane(edit sample, house, :wall, [
    step(:batts, 0, 8),
    step(:membrane, 8, 4, inspected: 18, crew: :insulators),
    step(:wallboard, 20, 8),
    step(:compound, 28, 4),
    step(:paint, 64, 4),
  ])
  add_lane(edit sample, house, :crawl, [
    step(:membrane, 6, 4),
    step(:foam, 32, 4, inspected: 60),
    step(:fire_coat, 68, 4),
  ])
}

fn add_cedar_court(edit sample: Plan) {
  house = sample.add_house("230 Cedar Court")
  add_lane(edit sample, house, :attic, [
    step(:air_sealing, 40, 4, inspected: 49),
    step(:baffles, 52, 4),
    step(:loose_fill, 60, 5, crew: :sealers),
  ])
  add_lane(edit sample, house, :wall, [
    step(:air_sealing, 44, 4),
    step(:batts, 64, 6, inspected: 72),
    step(:wallboard, 74, 6, crew: :insulators),
  ])
  add_lane(edit sample, house, :crawl, [
    step(:borate, 56, 4),
    step(:membrane, 68, 4),
    step(:batts, 72, 5, crew: :sealers),
  ])
}

fn add_lane(edit sample: Plan, house: Int, zone: Zone, steps: [Step]) {
  proved require sample.has_house(house)

  monday = sample.first_week * slots_per_week
  for each in steps {
    id = sample.add_layer(house, zone, each.material, Booking {
      start: monday + each.start,
      labor: each.labor,
    })

    visit = each.inspected.map(start => Booking { start: monday + start, labor: 2 })
    {
      sample.assign(id, each.crew else each.material.crew)
      sample.set_inspection(id, visit)
    } catch _ {
      panic("a new layer has no records")
    }
  }
}

fn add_absence(edit sample: Plan, house: Int, from: Int, to: Int) {
  monday = sample.first_week * hours_per_week
  sample.add_absence(house, Span { from: monday + from, to: monday + to })
}

test "the sample has only the mistakes that it's meant to" {
  clashing = review(plan(0)).filter(it => it.has_clash())
  expect clashing.map(it => (it.layer.material, it.clashes.size))
    == [(:wallboard, 1), (:loose_fill, 1), (:foam, 1), (:loose_fill, 1)]
}
