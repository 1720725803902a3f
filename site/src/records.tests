import test_tabs { BrowserTab, css, open_tab, role, wait }
import ./helpers {
  bar, card, listed_states, march, open_at, open_copy, recorded_attic, the_attic, this_week,
}
import ./rules/plan { Plan }

with test_tabs

const sealing = "Air sealing, A attic"
const baffles = "Vent baffles, A attic"

test "work can be marked Finished once it has ended, and that lasts through a reload and a copy" {
  tab = open_at(the_attic(), 8, 13, past: 30m)
  for label in [sealing, "Air sealing inspection, A attic", baffles, "Loose fill, A attic"] {
    tab.press_in(bar(label), "enter")
    helpers.go_to(tab, 13, 0)
    expect tab.count(css(".recording")) == 0
  }

  wait(30m)
  helpers.mark(tab, sealing, "Finished")
  tab.click("Undo")
  expect tab.count(css(".bar.recorded")) == 0
  tab.click("Redo")
  tab.reload()
  expect listed_states(tab) == ["Finished", "Clear", "Clear", "Clear"]
  expect tab.attribute(css(".bar.recorded"), "data-tip")
    == "Air sealing (Finished): Mon Mar 8, 8 am to 2 pm"

  tab.click("Save a copy")
  elsewhere = open_tab("/", browser: "phone")
  open_copy(elsewhere, tab.downloads()[0].text())
  elsewhere.click("Replace")
  expect listed_states(elsewhere) == ["Finished", "Clear", "Clear", "Clear"]
}

fn wet_wall() -> Plan {
  var wall = Plan(this_week + 1)
  house = wall.add_house("A")
  _ = wall.add_layer(house, :wall, :cellulose, march(8, 8, 6))
  _ = wall.add_layer(house, :wall, :wallboard, march(10, 12, 8))
  _ = wall.add_layer(house, :wall, :paint, march(15, 8, 4))
  wall
}

const board = "Wallboard, A wall"
const buries = "Buries the damp cellulose, which won't be dry until Wed Mar 10, 2 pm."

test "a job that clashes is recorded after a yes, and clashes again when that's taken back" {
  tab = open_at(wet_wall(), 12, 12)
  tab.press_in(bar(board), "enter")
  expect tab.texts(css(".recording")) == ["Record the damp cellulose first."]
  helpers.mark(tab, "Damp cellulose, A wall", "Finished")
  before = tab.stored(:local, "plan")

  helpers.mark(tab, board, "Finished")
  expect tab.has_text(css("dialog"), buries)
  tab.click("Cancel")
  expect tab.stored(:local, "plan") == before

  helpers.mark(tab, board, "Finished")
  tab.click("Record it")
  expect tab.texts(css("h2")) == ["No clashes"] and tab.count(css(".fate, .bar.buried")) == 0
  expect card(tab, "Paint, A wall") == ["Clear: Mon Mar 15, 8 am to noon."]

  helpers.take_back(tab, board)
  expect card(tab, board).first() == buries
  expect card(tab, "Paint, A wall").first() == "At risk: Mon Mar 15, 8 am to noon."
}

test "if another tab moves the job while the question is open, she has to be asked afresh" {
  (tab, other) = (open_at(wet_wall(), 12, 12), open_tab("/"))
  helpers.mark(tab, "Damp cellulose, A wall", "Finished")
  helpers.mark(tab, board, "Finished")
  other.press_in(bar(board), "left")
  tab.click("Record it")
  expect tab.is_visible(helpers.plan_changed) and other.count(css(".bar.recorded")) == 1
  helpers.mark(tab, board, "Finished")
  wait(1s)
  tab.click("Record it")
  expect other.count(css(".bar.recorded")) == 2
}

const closed_off = "That job is recorded as Finished, so its time, length and crew can't change."

const fill_rests =
  "The work on the loose fill is recorded, and can't be left resting on a job that isn't."

// This also dismisses the notice.
fn expect_refusal(tab: BrowserTab, reason: Str, before: Text?) {
  expect tab.is_visible(reason) and tab.count(css(".toast[data-kind=error]")) == 1
  expect tab.stored(:local, "plan") == before
  tab.click("OK")
}

test "what would disturb a record is refused with its reason, and changes neither the plan nor Undo" {
  set_time_limit(120s)
  tab = open_at(recorded_attic(4), 11, 9)
  tab.click("Edit house")
  tab.click("Add a layer to the attic")
  tab.click(role(:menuitem, "Mineral wool"))
  before = tab.stored(:local, "plan")
  tab.click("Inspect the attic's mineral wool")
  tab.click(role(:button, "Done"))
  tab.click("Undo")
  tab.click("Edit house")

  tab.click("Remove the attic's vent baffles")
  expect_refusal(
    tab,
    "The work on the vent baffles is recorded, so that layer can't be removed.",
    before,
  )
  tab.click("Inspect the attic's vent baffles")
  expect_refusal(tab, fill_rests, before)
  tab.click("Inspect the attic's air sealing")
  expect_refusal(
    tab,
    "An inspection of the air sealing is recorded, so inspecting it can't be dropped.",
    before,
  )
  expect tab.is_checked("Inspect the attic's air sealing")
    and not tab.is_checked("Inspect the attic's vent baffles")

  for (row, reason) in [
    (4, fill_rests),
    (2, "The work on the vent baffles is recorded, so that layer keeps its place in the order."),
  ] {
    tab.press_in(css(".order-attic li:nth-child({row}) > button"), "space")
    tab.press("up")
    tab.press("space")
    expect_refusal(tab, reason, before)
  }

  expect tab.texts(css(".order-attic .what"))
    == ["Air sealing", "Vent baffles", "Loose fill", "Mineral wool"]
  tab.click(role(:button, "Done"))

  tab.drag(bar(baffles), bar("Loose fill, A attic"))
  expect_refusal(tab, closed_off, before)
  for _ in 0..3 { tab.press_in(bar(baffles), "right") }
  expect_refusal(tab, closed_off, before)
  for (field, choice) in [
    ("Day", "Fri Mar 12"), ("Start", "noon"), ("Working hours", "2 h"), ("Crew", "Finishing crew"),
  ] {
    shown = tab.value(field)
    tab.type(field, choice)
    expect_refusal(tab, closed_off, before)
    expect tab.value(field) == shown
  }

  helpers.take_back(tab, baffles)
  expect_refusal(tab, fill_rests, before)
  expect tab.is_enabled("Redo")
  tab.click("Undo")
  expect tab.count(css(".bar")) == 4 and tab.is_disabled("Undo")

  helpers.take_back(tab, "Loose fill, A attic")
  helpers.take_back(tab, baffles)
  tab.press_in(bar(baffles), "right")
  expect helpers.booked(tab, baffles) == "Tue Mar 9, 11 am to 3 pm"
}
