import json
import test_tabs { BrowserTab, css, open_tab, role, wait }
import ../helpers {
  booked, card, confirm_all, label_of, listed_states, march, open_at, open_with_text, set_wait,
  skip_to, the_attic, this_week,
}
import ../rules/plan { Plan }
import ../rules/plan_file
import ../rules/review { review }
import ../sample
import ../calendar

with test_tabs

fn cells(tab: BrowserTab, column: Int) -> List<Text> {
  tab.texts(css(".due-table tr:has(.badge) td:nth-child({column})"))
}

test "the list has the due jobs of every week, oldest first, to record there" {
  var start = the_attic()
  _ = start.add_layer(start.add_house("B"), :wall, :batts, march(8, 12, 2))
  start.show_from(this_week + 5)
  tab = open_at(start, 9, 10)
  tab.click("3 to confirm")
  expect cells(tab, 1)
    == ["Mon Mar 8, 8 am to 2 pm", "Mon Mar 8, noon to 2 pm", "Tue Mar 9, 8 am to 10 am"]
  expect cells(tab, 2) == ["A", "B", "A"]
  expect cells(tab, 5) == ["Mark it Finished", "Mark it Finished", "Record the air sealing first."]

  for label in [
    "Finished: Air sealing, A attic",
    "Passed: Air sealing inspection, A attic",
    "Finished: Mineral wool, B wall",
  ] {
    wait(1s)
    tab.click(label)
  }

  expect tab.is_visible("Every job that has ended is recorded.")
    and tab.is_disabled("All went as planned")
  expect tab.count(css(".to-confirm")) == 0
}

test "nothing is recorded if she says no, nor a job that ends while she's being asked" {
  tab = open_at(the_attic(), 9, 13, past: 59m)
  tab.click("2 to confirm")
  tab.click("All went as planned")
  tab.click("Cancel")
  expect tab.count(css(".bar.recorded")) == 0

  tab.click("All went as planned")
  expect tab.has_text(css("dialog"), "2 jobs will be marked Finished or Passed.")
  wait(2m)
  tab.click("Record them")
  expect cells(tab, 3) == ["Vent baffles, attic"]
}

test "a longer wait doesn't tear out a wall that's recorded, and still holds up what's to come" {
  var wall = Plan(this_week + 1)
  house = wall.add_house("A")
  cellulose = wall.add_layer(house, :wall, :cellulose, march(8, 8, 6))
  wall.set_inspection(cellulose, march(10, 14, 2))
  _ = wall.add_layer(house, :wall, :wallboard, march(11, 8, 8))
  _ = wall.add_layer(house, :wall, :compound, march(12, 8, 4))
  _ = wall.add_layer(house, :wall, :paint, march(15, 8, 4))
  tab = open_at(wall, 12, 12)
  confirm_all(tab)
  expect listed_states(tab) == ["Finished", "Passed", "Finished", "Finished", "Clear"]

  for (material, hours) in [("Damp cellulose", 96), ("Joint compound", 68)] {
    set_wait(tab, "{material} drying", hours)
    expect tab.texts(css("h2")) == ["No clashes"] and tab.count(css(".fate, .tag, .damage")) == 0
    expect card(tab, "Paint, A wall") == ["Clear: Mon Mar 15, 8 am to noon."]
  }

  set_wait(tab, "Joint compound drying", 69)
  expect tab.texts(css("h2")) == ["1 job clashes"]
  expect card(tab, "Paint, A wall") == [
    "Buries the joint compound, which won't be dry until Mon Mar 15, 9 am.",
    "Tear out the paint: 4 hours of work lost.",
    "Move to Mon Mar 15, 9 am",
  ]
}

// The sample, as the page saved it before there were records.
const save_before_records: Str = embed "save_before_records.json"

test "a copy from before there were records still opens" {
  expect plan_file.parse(save_before_records) == sample.plan(this_week + 1)
}

test "an older plan opens with no records, and all but its mistakes can be confirmed in one step" {
  set_time_limit(120s)
  skip_to(22, 9)
  tab = open_with_text(save_before_records)
  saved = json.decode<Plan>(save_before_records)
  for job in review(saved) {
    expect booked(tab, label_of(saved, job)) == calendar.span(job.booking.span())
  }

  reasons = tab.texts(css(".reason"))
  expect tab.texts(css("h2")) == ["4 jobs clash"]
    and tab.texts(css(".to-confirm")) == ["40 to confirm"]

  confirm_all(tab)
  expect tab.texts(css("h2")) == ["4 jobs clash"] and tab.texts(css(".reason")) == reasons
  tab.click("10 to confirm")
  houses = cells(tab, 2)
  expect List.filled_by(10, i => "{houses[i]}: {cells(tab, 3)[i]}") == [
    "14 Alder Street: Damp cellulose, wall",
    "8 Birch Lane: Spray foam, crawl space",
    "14 Alder Street: Wallboard, wall",
    "14 Alder Street: Damp cellulose inspection, wall",
    "14 Alder Street: Joint compound, wall",
    "8 Birch Lane: Loose fill, attic",
    "8 Birch Lane: Spray foam inspection, crawl space",
    "230 Cedar Court: Loose fill, attic",
    "8 Birch Lane: Fire coating, crawl space",
    "14 Alder Street: Paint, wall",
  ]

  tab.click(role(:button, "Done"))
  tab.click("Undo")
  expect tab.texts(css(".to-confirm")) == ["40 to confirm"] and tab.is_disabled("Undo")
}
