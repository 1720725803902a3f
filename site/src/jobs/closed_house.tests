// What the page says of a job that would go into a house while another job has it closed.
import json
import test_tabs { css }
import ../calendar
import ../helpers {
  add_empty_house, alder_board, bar, booked, card, label_of, march, open_with, open_with_text,
  this_week,
}
import ../rules/materials { Wait }
import ../rules/plan { Plan }
import ../rules/review { review }

with test_tabs

const closed_for_foam = "The house is closed for the spray foam in the"

test "foam shuts a crew and its own inspector out of its house, and out of no other" {
  var start = Plan(this_week + 1)
  house = add_empty_house(edit start, "A")
  foam = start.add_layer(house, :crawl, :foam, march(8, 8, 4))
  start.set_inspection(foam, march(9, 8, 2))
  _ = start.add_layer(house, :attic, :baffles, march(9, 11, 4))
  wool = start.add_layer(start.add_house("B"), :wall, :batts, march(8, 8, 4))
  start.assign(wool, :finishers)

  tab = open_with(start)
  for label in ["Spray foam inspection, A crawl space", "Vent baffles, A attic"] {
    expect card(tab, label)
      == ["{closed_for_foam} crawl space until Tue Mar 9, noon.", "Move to Tue Mar 9, noon"]
  }

  expect card(tab, "Spray foam, A crawl space") == ["Clear: Mon Mar 8, 8 am to noon."]
  expect card(tab, "Mineral wool, B wall") == ["Clear: Mon Mar 8, 8 am to noon."]
  expect tab.texts(css("h2")) == ["2 jobs clash"]
}

test "more foam may go on, and other work clashes once for each job that shuts it out" {
  var start = Plan(this_week + 1)
  house = add_empty_house(edit start, "A")
  _ = start.add_layer(house, :crawl, :foam, march(8, 8, 4))
  _ = start.add_layer(house, :attic, :foam, march(8, 12, 4))
  _ = start.add_layer(house, :wall, :batts, march(9, 12, 4))

  tab = open_with(start)
  expect card(tab, "Spray foam, A crawl space") == ["Clear: Mon Mar 8, 8 am to noon."]
  expect card(tab, "Spray foam, A attic") == ["Clear: Mon Mar 8, noon to 4 pm."]
  expect card(tab, "Mineral wool, A wall")
    == ["{closed_for_foam} attic until Tue Mar 9, 4 pm.", "Move to Wed Mar 10, 8 am"]

  tab.press("left")
  expect card(tab, "Mineral wool, A wall") == [
    "{closed_for_foam} crawl space until Tue Mar 9, noon.",
    "{closed_for_foam} attic until Tue Mar 9, 4 pm.",
    "Move to Wed Mar 10, 8 am",
  ]
}

test "work may begin at the hour when the house reopens, even after a re-entry time of 0" {
  (reentry, baffles, heading) = each(
    (68, march(15, 8, 4), "No clashes"),
    (69, march(15, 8, 4), "1 job clashes"),
    (0, march(12, 11, 4), "1 job clashes"),
    (0, march(12, 12, 4), "No clashes"),
  )
  var start = Plan(this_week + 1)
  house = add_empty_house(edit start, "A")
  start.set_wait(:foam, Wait { drying: 12, reentry })
  _ = start.add_layer(house, :crawl, :foam, march(12, 8, 4))
  _ = start.add_layer(house, :attic, :baffles, baffles)
  expect open_with(start).texts(css("h2")) == [heading]
}

test "foam's offer warns of the job that it would shut out, and doesn't move it" {
  var start = Plan(this_week + 1)
  house = start.add_house("A")
  start.add_absence(house, march(10, 8, 12).span())
  _ = start.add_layer(house, :crawl, :foam, march(8, 8, 4))
  _ = start.add_layer(house, :attic, :baffles, march(10, 12, 4))

  tab = open_with(start)
  expect card(tab, "Spray foam, A crawl space")[1..]
    == ["Move to Wed Mar 10, 8 am", "That would make a clash for the vent baffles in the A attic."]
  tab.click("Move to Wed Mar 10, 8 am")
  expect tab.is_visible("That made a clash for the vent baffles in the A attic.")
  expect card(tab, "Spray foam, A crawl space") == ["Clear: Wed Mar 10, 8 am to noon."]
  expect card(tab, "Vent baffles, A attic")
    == ["{closed_for_foam} crawl space until Thu Mar 11, noon.", "Move to Mon Mar 8, 8 am"]
  expect booked(tab, "Vent baffles, A attic") == "Wed Mar 10, noon to 4 pm"
}

// The sample, as the page saved it when a re-entry time only kept the residents out.
const save_before_closed_houses: Str = embed "save_before_closed_houses.json"

test "a plan that was saved with jobs in a closed house has them flagged, and not moved" {
  saved = json.decode<Plan>(save_before_closed_houses)
  tab = open_with_text(save_before_closed_houses)

  var clashing = List<Text>()
  for job in review(saved) {
    label = label_of(saved, job)
    expect booked(tab, label) == calendar.span(job.booking.span())
    if tab.has_text(bar(label), "!") { clashing.push(label) }
  }

  expect tab.texts(css("h2")) == ["7 jobs clash"]
  expect clashing == [
    alder_board,
    "Joint compound, 14 Alder Street wall",
    "Air sealing inspection, 8 Birch Lane attic",
    "Vent baffles, 8 Birch Lane attic",
    "Loose fill, 8 Birch Lane attic",
    "Spray foam, 8 Birch Lane crawl space",
    "Loose fill, 230 Cedar Court attic",
  ]
  expect card(tab, alder_board).has("Move to Mon Mar 22, 8 am")
  expect tab.stored(:local, "plan") == save_before_closed_houses
}
