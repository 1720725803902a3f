// The proofs say what each change does to a plan. These tests check that each control asks for the
// right change and no other, by comparing the whole of the saved plan.
import test_tabs { css }
import ./calendar
import ./helpers { bar, booked, label_of, open_with, saved_in, type_and_enter }
import ./rules/hours { Span }
import ./rules/materials { Wait }
import ./rules/offers { offer_for }
import ./sample

with test_tabs

// The week of March 8, 2027.
const week = 2984
const first_slot = week * 40
const first_hour = week * 168

// It has an edited wait, so that losing one would show.
fn starting_plan() -> Plan {
  var start = sample.plan(week)
  start.set_wait(:paint, Wait { drying: 5 })
  start
}

type Move = hour_later | day_earlier | three_hours_long

test "as each job is moved and takes its offer, the rest of the saved plan stays as it was" {
  set_time_limit(120s)
  var expected = starting_plan(), offers_taken = 0
  tab = open_with(expected)
  for number in 0..40 {
    job = review.review(expected)[number]
    label = label_of(expected, job)
    var booking = copy job.booking
    tab.press_in(bar(label), "enter")
    match Move.all[number % 3] {
      :hour_later => {
        tab.press("right")
        if booking.start + booking.labor < first_slot + 80 { booking.start += 1 }
      }
      :day_earlier => {
        tab.press("shift+left")
        booking.start = max(booking.start - 8, first_slot)
      }
      :three_hours_long => {
        tab.type("Working hours", "3 h")
        booking.labor = 3
      }
    }

    expected.rebook(job.job, booking)
    expect saved_in(tab) == expected
    expect booked(tab, label) == calendar.span(booking.span())

    moved = review.review(expected)[number]
    if moved.has_clash() and offer_for(expected, moved, first_slot) is some(offer) {
      tab.click(css(".selected .offer button"))
      expected.rebook(job.job, offer.booking)
      expect saved_in(tab) == expected
      offers_taken += 1
    }

    expect tab.count(css(".selected .offer button")) == 0
  }

  expect offers_taken >= 10
}

test "each control of the second house changes just its own part of the saved plan" {
  set_time_limit(120s)
  var expected = starting_plan()
  tab = open_with(expected)
  birch = expected.houses[1].id
  attic = expected.lane(birch, :attic).map(it => it.id)
  tab.press_in(bar("Vent baffles, 8 Birch Lane attic"), "enter")
  tab.type("Crew", "Finishing crew")
  expected.assign(attic[1], :finishers)
  expect saved_in(tab) == expected

  tab.click("Leave it: they've agreed to be away")
  expected.add_absence(birch, Span { from: first_hour + 104, to: first_hour + 132 })
  expect saved_in(tab) == expected

  tab.click("Edit house")
  tab.click("Add these hours")
  expected.add_absence(birch, Span { from: first_hour + 8, to: first_hour + 42 })
  expect saved_in(tab) == expected

  tab.click("Remove Mon Mar 15, 8 am to Wed Mar 17, noon")
  expected.remove_absence(birch, Span { from: first_hour + 176, to: first_hour + 228 })
  expect saved_in(tab) == expected

  type_and_enter(tab, "Address", "9 Birch Lane")
  expected.rename_house(birch, "9 Birch Lane")
  expect saved_in(tab) == expected

  tab.press_in(css(".order-attic li:first-child > button"), "space")
  tab.press("down")
  tab.press("space")
  expected.restack(attic[0], attic[2])
  expect saved_in(tab) == expected

  tab.click("Inspect the attic's air sealing")
  expected.set_inspection(attic[0], none)
  expect saved_in(tab) == expected

  tab.click("Remove the attic's loose fill")
  expected.remove_layer(attic[2])
  expect saved_in(tab) == expected

  tab.click("Remove this house")
  tab.click("Remove")
  expected.remove_house(birch)
  expect saved_in(tab) == expected
}

test "a wait's two fields keep each other, and the other waits, through a change of week" {
  var expected = starting_plan()
  tab = open_with(expected)
  tab.click("A week later")
  expected.show_from(week + 1)
  tab.click("Waiting times")
  type_and_enter(tab, "Spray foam drying", "7")
  expected.set_wait(:foam, Wait { drying: 7, reentry: 24 })
  expect saved_in(tab) == expected

  type_and_enter(tab, "Spray foam re-entry", "9")
  expected.set_wait(:foam, Wait { drying: 7, reentry: 9 })
  expect saved_in(tab) == expected
}
