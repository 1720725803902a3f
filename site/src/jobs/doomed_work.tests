// What the page says of work that would be buried or torn out.
import random
import test_tabs { css }
import ../helpers {
  add_empty_house, bar, card, label_of, listed_states, march, open_with, this_week,
}
import ../rules/hours { Booking }
import ../rules/materials { Crew, Material, Wait, Zone }
import ../rules/plan { Plan }
import ../rules/review { review }

with test_tabs

// The wallboard goes over the cellulose while that's still wet.
fn spoiled_wall() -> Plan {
  var wall = Plan(this_week + 1)
  house = add_empty_house(edit wall, "A")
  _ = wall.add_layer(house, :wall, :air_sealing, march(9, 8, 4))
  cellulose = wall.add_layer(house, :wall, :cellulose, march(11, 8, 6))
  wall.set_inspection(cellulose, march(15, 12, 2))
  _ = wall.add_layer(house, :wall, :wallboard, march(12, 10, 8))
  _ = wall.add_layer(house, :wall, :compound, march(17, 8, 4))
  _ = wall.add_layer(house, :wall, :paint, march(19, 8, 4))
  wall
}

test "the compound and the paint are torn out with the wallboard" {
  tab = open_with(spoiled_wall())
  expect card(tab, "Wallboard, A wall") == [
    "Buries the damp cellulose, which won't be dry until Sat Mar 13, 2 pm.",
    "Tear out the paint, joint compound and wallboard: 16 hours of work lost.",
    "Move to Mon Mar 15, 2 pm",
  ]
  expect tab.texts(css(".drawn-wall .tag")) == ["Buried", "Tear out", "Tear out", "Tear out"]
  expect tab.texts(css(".layer .fate")) == ["Gets buried", "Tear out", "Tear out", "Tear out"]
}

test "a layer that's both buried and torn out is marked as buried" {
  var wall = spoiled_wall()
  wall.set_wait(:compound, Wait { drying: 45 })
  tab = open_with(wall)
  expect tab.texts(css(".drawn-wall .tag")) == ["Buried", "Tear out", "Buried", "Tear out"]
  expect tab.texts(css(".layer .fate")) == ["Gets buried", "Tear out", "Gets buried", "Tear out"]
}

test "work that's buried or torn out is at risk, until the wallboard is moved" {
  tab = open_with(spoiled_wall())
  buries = "The wallboard buries the damp cellulose"
  expect tab.texts(css("h2")) == ["1 job clashes"]
  expect card(tab, "Air sealing, A wall") == ["Clear: Tue Mar 9, 8 am to noon."]
  expect card(tab, "Damp cellulose, A wall") == ["At risk: Thu Mar 11, 8 am to 2 pm.", "{buries}."]
  expect card(tab, "Damp cellulose inspection, A wall")
    == ["At risk: Mon Mar 15, noon to 2 pm.", "{buries}."]
  expect card(tab, "Joint compound, A wall")
    == ["At risk: Wed Mar 17, 8 am to noon.", "{buries}, so the joint compound would be torn out."]
  expect card(tab, "Paint, A wall")
    == ["At risk: Fri Mar 19, 8 am to noon.", "{buries}, so the paint would be torn out."]
  expect listed_states(tab) == ["Clear", "At risk", "Clashes", "At risk", "At risk", "At risk"]

  tab.click("Move to Mon Mar 15, 2 pm")
  expect listed_states(tab) == ["Clear", "Clear", "Clear", "Clear", "Clear", "Clear"]
  expect card(tab, "Paint, A wall") == ["Clear: Fri Mar 19, 8 am to noon."]
}

// Each lane has four layers, which are booked roughly in order.
fn drawn_house(seed: u64) -> Plan {
  var drawn = Plan(this_week + 1), dice = random.new(seed)
  house = add_empty_house(edit drawn, "A")
  for i, material in Material.all {
    start = (this_week + 1) * 40 + i / 3 * 14 + dice.below(20)
    id = drawn.add_layer(house, Zone.all[i % 3], material, Booking { start, labor: 2 })
    drawn.assign(id, Crew.all[i % 3])
    if dice.below(3) == 0 {
      drawn.set_inspection(id, Booking { start: start + dice.below(16), labor: 1 })
    }
  }

  drawn
}

test "a job with no clash reads At risk exactly when the layer list marks its layer" {
  set_time_limit(120s)
  var states_seen = Set<Text>()
  for seed in 0..6 {
    drawn = drawn_house(u64(seed))
    tab = open_with(drawn)
    var states = List<Text>()
    for job in review(drawn).sorted_by(it => it.booking.start) {
      label = label_of(drawn, job)
      is_marked = tab.count(css(".layer.material-{job.layer.material.name} .fate")) > 0
      tab.press_in(bar(label), "enter")
      verdicts = tab.texts(css(".selected .verdict")).map(it => Text(it.cut(':').0))
      if tab.has_text(bar(label), "!") {
        states.push("Clashes")
        expect verdicts == []
      } else {
        states.push(if is_marked { "At risk" } else { "Clear" })
        expect verdicts.first() == states.last()
      }
    }

    expect listed_states(tab) == states
    for state in states { states_seen.add(state) }
    tab.close()
  }

  expect states_seen.size == 3
}
