// What the page says of a job that would go into a house while another job has it closed.
import test_tabs { css }
import ../helpers { add_empty_house, card, march, open_with, this_week }
import ../rules/plan { Plan }

with test_tabs

const closed_for_foam = "The house is closed for the spray foam in the"

test "foam shuts a crew and its own inspector out of its house, and out of no other" {
  var start = Plan(this_week + 1)
  house = add_empty_house(edit start, "A")
  foam = start.add_layer(house, :crawl, :foam, march(8, 8, 4))
  start.set_inspection(foam, march(9, 8, 2))
  _ = start.add_layer(house, :attic, :baffles, march(9, 11, 4))
  wool = start.add_layer(start.add_house("B"), :wall, :batts, march(8, 8, 4))
  start.assign(wool, :finishers)

  tab = open_with(start)
  for label in ["Spray foam inspection, A crawl space", "Vent baffles, A attic"] {
    expect card(tab, label)
      == ["{closed_for_foam} crawl space until Tue Mar 9, noon.", "Move to Tue Mar 9, noon"]
  }

  expect card(tab, "Spray foam, A crawl space") == ["Clear: Mon Mar 8, 8 am to noon."]
  expect card(tab, "Mineral wool, B wall") == ["Clear: Mon Mar 8, 8 am to noon."]
  expect tab.texts(css("h2")) == ["2 jobs clash"]
}
