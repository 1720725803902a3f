// What the page does when an inspection fails.
import test_tabs { BrowserTab, css, open_tab, role, wait }
import ../helpers {
  bar, booked, card, go_to, listed_states, march, march_at, mark, open_at, reasons, recorded_attic,
  take_back, this_week,
}
import ../rules/hours { Span }
import ../rules/job { Job }
import ../rules/plan { Plan }

with test_tabs

const visit = "Air sealing inspection, A attic"
const repair = "Air sealing repair, A attic"
const second_visit = "Air sealing inspection 2, A attic"
const baffles = "Vent baffles, A attic"
const fill = "Loose fill, A attic"
const buries_it = "Buries the air sealing, which failed its inspection."

fn failed_attic() -> BrowserTab {
  tab = open_at(recorded_attic(1), 9, 10)
  mark(tab, visit, "Failed")
  tab
}

test "a failure books a repair and a new visit from now, whichever weeks are shown, and moves nothing" {
  weeks_later = each(0, 2)
  tab = open_at(recorded_attic(1), 9, 10)
  for _ in 0..weeks_later { tab.click("A week later") }
  tab.click("1 to confirm")
  tab.click("Failed: {visit}")
  expect tab.is_visible("That made a clash for the vent baffles in the A attic, and 1 other job.")
  expect tab.is_visible(
    "The repair is booked for Tue Mar 9, 2 pm, and the new inspection for Wed Mar 10, 8 am."
  )
  tab.click(role(:button, "Done"))
  wait(11s)
  for _ in 0..weeks_later { tab.click("A week earlier") }

  expect [visit, repair, second_visit, baffles, fill].map(label => booked(tab, label)) == [
    "Tue Mar 9, 8 am to 10 am",
    "Tue Mar 9, 2 pm to 4 pm",
    "Wed Mar 10, 8 am to 10 am",
    "Tue Mar 9, 10 am to 2 pm",
    "Wed Mar 10, 9 am to 2 pm",
  ]
  expect tab.texts(css(".reason"))
    == List.filled(2, "{buries_it} It won't be inspected again until Wed Mar 10, 10 am.")
  expect listed_states(tab) == ["Finished", "Failed", "Clashes", "At risk", "At risk", "Clashes"]

  tab.click("Undo")
  expect tab.texts(css("h2")) == ["No clashes"]
    and tab.texts(css(".to-confirm")) == ["1 to confirm"]
  expect tab.count(css("[data-tip*='repair'], .flag.failed")) == 0 and tab.is_disabled("Undo")
}

test "the layer stays in the cutaway, and reads Failed from that visit's end until its repair" {
  tab = failed_attic()
  for (day, hour, progress) in [
    (1, 9, "Not inspected"),
    (1, 10, "Failed"),
    (1, 12, "Failed"),
    (1, 13, "Failed"),
    (1, 14, "Repair, 0 of 2 h"),
    (1, 16, "Wet till Tue 9"),
    (2, 9, "Not inspected"),
  ] {
    go_to(tab, day, hour)
    expect tab.texts(css(".layer .progress")).first() == progress
    expect tab.attribute(css(".in-place.material-air_sealing"), "height") == "42"
  }
}

test "the new visit can fail too, and that can be taken back" {
  tab = failed_attic()
  for (label, offer) in [
    (baffles, "Move to Wed Mar 10, 10 am"),
    (fill, "Move to Wed Mar 10, 2 pm"),
  ] {
    expect card(tab, label).has(offer)
    tab.click(css(".selected .offer button"))
  }

  expect tab.texts(css("h2")) == ["No clashes"]
  wait(24h)
  mark(tab, repair, "Finished")
  mark(tab, second_visit, "Failed")
  tab.reload()
  expect booked(tab, "Air sealing repair 2, A attic") == "Wed Mar 10, 2 pm to 4 pm"
  expect booked(tab, "Air sealing inspection 3, A attic") == "Thu Mar 11, 8 am to 10 am"

  take_back(tab, visit)
  expect tab.is_visible(
    "The repair of the air sealing is recorded, so this failure can't be taken back."
  )
  take_back(tab, second_visit)
  expect listed_states(tab)
    == ["Finished", "Failed", "Finished", "Unconfirmed", "On hold", "On hold"]
  expect card(tab, baffles).last()
    == "Waiting for a record of the air sealing inspection 2, Wed Mar 10, 8 am to 10 am."
}

test "a repair of foam closes the house again, and needs the residents to agree" {
  var crawl = Plan(this_week + 1)
  house = crawl.add_house("A")
  crawl.add_absence(house, Span { from: march_at(8, 8), to: march_at(9, 12) })
  foam = crawl.add_layer(house, :crawl, :foam, march(8, 8, 4))
  crawl.set_inspection(foam, march(9, 12, 2))
  _ = crawl.add_layer(house, :crawl, :fire_coat, march(10, 8, 4))
  crawl.confirm(Job { layer: foam, part: :work }, march_at(8, 12))

  tab = open_at(crawl, 9, 14)
  mark(tab, "Spray foam inspection, A crawl space", "Failed")
  expect tab.is_visible(
    "The repair is booked for Wed Mar 10, noon, where it clashes, and the new inspection for Thu Mar 11, 2 pm."
  )
  expect booked(tab, "Spray foam repair, A crawl space") == "Wed Mar 10, noon to 2 pm"
  expect card(tab, "Spray foam repair, A crawl space").first()
    == "Residents must be away Wed Mar 10, noon to Thu Mar 11, 2 pm, and haven't agreed to all of that."
  expect booked(tab, "Spray foam inspection 2, A crawl space") == "Thu Mar 11, 2 pm to 4 pm"
  expect card(tab, "Fire coating, A crawl space").last() == "Move to Fri Mar 12, 8 am"
  expect tab.count(css(".timeline .drying[data-tip^='Spray foam']")) == 2
  expect tab.count(css(".needed:not(.caught)")) == 2 and tab.count(css(".caught")) == 1

  tab.click("Leave it: they've agreed to be away")
  expect card(tab, "Spray foam repair, A crawl space").first()
    == "At risk: Wed Mar 10, noon to 2 pm."
}

test "a repair has its own crew and time, and clashes if it's moved before the failure" {
  tab = failed_attic()
  tab.press_in(bar(repair), "enter")
  tab.type("Crew", "Finishing crew")
  tab.type("Start", "9 am")
  expect reasons(tab)
    == ["Too soon: the air sealing didn't fail its inspection until Tue Mar 9, 10 am."]

  tab.press_in(bar("Air sealing, A attic"), "enter")
  expect tab.value("Crew") == "sealers"
  tab.type("Crew", "Insulation crew")
  expect tab.is_visible(
    "That job is recorded as Finished, so its time, length and crew can't change."
  )
  expect tab.attribute(css(".busy[data-tip^='Finishing']"), "data-tip")
    == "Finishing crew: Tue Mar 9, 9 am to 11 am"
}

test "a new visit that's moved too soon leaves what covers it with no slot" {
  tab = open_at(recorded_attic(1), 9, 10, past: 30m)
  mark(tab, visit, "Failed")
  tab.press_in(bar(second_visit), "left")
  expect booked(tab, second_visit) == "Tue Mar 9, 3 pm to Wed Mar 10, 9 am"
  expect tab.texts(css("h2")) == ["3 jobs clash"]
  expect card(tab, second_visit).has("Move to Wed Mar 10, 8 am")
  expect card(tab, baffles) == [
    "{buries_it} Its new inspection is booked too soon to count.",
    "Tear out the loose fill and vent baffles: 9 hours of work lost.",
    "No slot is clear until the air sealing inspection is moved later.",
  ]
}

test "of two tabs that answer for the same visit, the second is refused" {
  var early = recorded_attic(1)
  early.rebook(helpers.visit_job, march(8, 14, 2))
  (tab, other) = (open_at(early, 9, 10), open_tab("/"))
  mark(tab, visit, "Passed")
  mark(other, visit, "Failed")
  other.click("Record it")
  tab.click("Record it")
  expect tab.is_visible(helpers.plan_changed)
  expect tab.count(css(".bar")) == 6 and other.count(css(".flag.failed")) == 1
}

test "the page survives random use with a failure and jobs to confirm" {
  set_time_limit(120s)
  tab = failed_attic()
  wait(48h)
  tab.run_random_steps(80)
}
