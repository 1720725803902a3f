import test_tabs { BrowserTab, css, open_blank_tab, open_tab, role, wait }
import ../helpers {
  bar, booked, card, listed_states, march, open_at, open_with, reasons, recorded_attic, the_attic,
  this_week,
}
import ../rules/plan { Plan }

with test_tabs

fn choose(tab: BrowserTab, day: Str, days: Str, house: Str? = none) {
  tab.click("Put work off")
  tab.type("From", day)
  tab.type("By", days)
  if house is some(name) { tab.type("For", name) }
}

fn agree(tab: BrowserTab, question: Str) {
  tab.click("Continue")
  expect tab.is_visible(question)
  tab.click("Put off")
  expect tab.count(css("dialog")) == 0
}

fn attic_times(tab: BrowserTab) -> List<Text> {
  ["Air sealing", "Air sealing inspection", "Vent baffles", "Loose fill"].map(
    job => booked(tab, "{job}, A attic")
  )
}

const as_planned: List<Text> = [
  "Mon Mar 8, 8 am to 2 pm",
  "Tue Mar 9, 8 am to 10 am",
  "Tue Mar 9, 10 am to 2 pm",
  "Wed Mar 10, 9 am to 2 pm",
]

test "the attic moves by a day once she says yes, as one step of Undo" {
  tab = open_with(the_attic())
  before = tab.stored(:local, "plan")
  choose(tab, "Tue Mar 9", "1 working day")
  tab.click("Continue")
  expect tab.is_visible("That's the work at A, from Tue Mar 9 on.")
  expect attic_times(tab) == as_planned
  if each(true, false) { tab.click("Cancel") } else { tab.press("escape") }
  expect tab.stored(:local, "plan") == before and tab.is_disabled("Undo")

  wait(1s)
  agree(tab, "Put off 3 jobs by 1 working day?")
  expect attic_times(tab) == [
    "Mon Mar 8, 8 am to 2 pm",
    "Wed Mar 10, 8 am to 10 am",
    "Wed Mar 10, 10 am to 2 pm",
    "Thu Mar 11, 9 am to 2 pm",
  ]
  expect tab.texts(css("h2")) == ["No clashes"] and tab.count(css(".toast")) == 0

  tab.click("Undo")
  expect attic_times(tab) == as_planned and tab.is_disabled("Undo")
}

test "five working days are a week, and the move survives a reload" {
  tab = open_with(the_attic())
  choose(tab, "Tue Mar 9", "5 working days")
  agree(tab, "Put off 3 jobs by 5 working days?")
  tab.reload()
  expect attic_times(tab) == [
    "Mon Mar 8, 8 am to 2 pm",
    "Tue Mar 16, 8 am to 10 am",
    "Tue Mar 16, 10 am to 2 pm",
    "Wed Mar 17, 9 am to 2 pm",
  ]
}

test "she's warned if the move takes away a weekend of drying" {
  var wall = Plan(this_week + 1)
  house = wall.add_house("A")
  _ = wall.add_layer(house, :wall, :cellulose, march(12, 8, 6))
  _ = wall.add_layer(house, :wall, :wallboard, march(15, 8, 8))
  tab = open_with(wall)
  tab.press_in(bar("Wallboard, A wall"), "enter")
  expect tab.texts(css("h2")) == ["No clashes"]

  choose(tab, "Fri Mar 12", "1 working day")
  agree(tab, "Put off 2 jobs by 1 working day?")
  expect booked(tab, "Damp cellulose, A wall") == "Mon Mar 15, 8 am to 2 pm"
  expect booked(tab, "Wallboard, A wall") == "Tue Mar 16, 8 am to 4 pm"
  expect tab.is_visible("That made a clash for the wallboard in the A wall.")
  expect card(tab, "Wallboard, A wall") == [
    "Buries the damp cellulose, which won't be dry until Wed Mar 17, 2 pm.",
    "Tear out the wallboard: 8 hours of work lost.",
    "Move to Wed Mar 17, 2 pm",
  ]
}

test "a job that runs into the day stays, and one beyond the weeks shown moves" {
  var wall = Plan(this_week + 1)
  house = wall.add_house("A")
  _ = wall.add_layer(house, :wall, :batts, march(10, 14, 4))
  _ = wall.add_layer(house, :wall, :wallboard, march(11, 10, 8))
  _ = wall.add_layer(house, :wall, :paint, march(26, 8, 4))
  tab = open_with(wall)
  choose(tab, "Thu Mar 11", "2 working days")
  agree(tab, "Put off 2 jobs by 2 working days?")
  expect booked(tab, "Mineral wool, A wall") == "Wed Mar 10, 2 pm to Thu Mar 11, 10 am"
  expect booked(tab, "Wallboard, A wall") == "Mon Mar 15, 10 am to Tue Mar 16, 10 am"
  for _ in 0..2 { tab.click("A week later") }
  expect booked(tab, "Paint, A wall") == "Tue Mar 30, 8 am to noon"
}

// Takes the offers for Alder's wallboard, Birch's loose fill and Birch's foam.
fn open_cleared_sample() -> BrowserTab {
  tab = open_tab("/")
  for job in [
    "Wallboard, 14 Alder Street wall",
    "Loose fill, 8 Birch Lane attic",
    "Spray foam, 8 Birch Lane crawl space",
  ] {
    tab.press_in(bar(job), "enter")
    wait(1s)
    tab.click(css(".selected .offer button"))
  }

  expect tab.texts(css("h2")) == ["No clashes"]
  tab
}

test "when all houses lose a day, the hours that residents have agreed to stay" {
  tab = open_cleared_sample()
  choose(tab, "Wed Mar 17", "1 working day", house: "All houses")
  agree(tab, "Put off 15 jobs by 1 working day?")
  expect tab.texts(css("h2")) == ["1 job clashes"]
  expect tab.is_visible("That made a clash for the spray foam in the 14 Alder Street crawl space.")
  expect tab.texts(css(".reason")) == [
    "Residents must be away Thu Mar 18, noon to Fri Mar 19, 4 pm, and haven't agreed to all of that.",
  ]
}

test "one house moves alone, and she's warned of other houses' jobs too" {
  tab = open_cleared_sample()
  choose(tab, "Wed Mar 17", "1 working day", house: "230 Cedar Court")
  agree(tab, "Put off 7 jobs by 1 working day?")
  expect tab.texts(css("h2")) == ["No clashes"] and tab.count(css(".toast")) == 0
  tab.click("Undo")

  choose(tab, "Wed Mar 17", "1 working day", house: "14 Alder Street")
  agree(tab, "Put off 5 jobs by 1 working day?")
  expect tab.is_visible(
    "That made a clash for the joint compound in the 14 Alder Street wall, and 3 other jobs."
  )
  expect tab.texts(css("h2")) == ["4 jobs clash"]
  for job in [
    "Joint compound, 14 Alder Street wall",
    "Spray foam, 14 Alder Street crawl space",
    "Paint, 8 Birch Lane wall",
    "Fire coating, 8 Birch Lane crawl space",
  ] {
    tab.press_in(bar(job), "enter")
    expect reasons(tab) != []
  }

  expect booked(tab, "Paint, 8 Birch Lane wall") == "Thu Mar 18, 8 am to noon"
  expect booked(tab, "Fire coating, 8 Birch Lane crawl space") == "Thu Mar 18, noon to 4 pm"
}

test "work can be put off from a day that's past, and is then no longer due" {
  tab = open_at(the_attic(), 9, 15)
  expect tab.texts(css(".to-confirm")) == ["3 to confirm"]
  choose(tab, "Mon Mar 8", "2 working days")
  agree(tab, "Put off 4 jobs by 2 working days?")
  expect attic_times(tab)[0] == "Wed Mar 10, 8 am to 2 pm" and tab.count(css(".to-confirm")) == 0
  expect listed_states(tab) == ["Clear", "Clear", "Clear", "Clear"]
}

test "the page says when there's nothing to move" {
  tab = open_with(the_attic())
  before = tab.stored(:local, "plan")
  choose(tab, "Thu Mar 11", "1 working day")
  expect tab.is_visible("There's nothing to move at A, from Thu Mar 11 on.")
  expect tab.is_disabled("Continue")
  tab.click("Close")
  expect tab.stored(:local, "plan") == before and tab.is_disabled("Undo")
}

test "a recorded job stays, isn't counted, and is mentioned" {
  tab = open_at(recorded_attic(2), 11, 9)
  choose(tab, "Tue Mar 9", "3 working days")
  tab.click("Continue")
  expect tab.is_visible("Put off 2 jobs by 3 working days?")
  expect tab.is_visible(
    "That's the work at A, from Tue Mar 9 on. 1 recorded job stays where it is."
  )
  tab.click("Put off")
  expect attic_times(tab)
    == as_planned[..2] + ["Fri Mar 12, 10 am to 2 pm", "Mon Mar 15, 9 am to 2 pm"]
}

test "there's nothing to move if every job is recorded" {
  tab = open_at(recorded_attic(4), 11, 9)
  choose(tab, "Mon Mar 8", "1 working day")
  expect tab.is_visible(
    "There's nothing to move at A, from Mon Mar 8 on. 4 recorded jobs stay where they are."
  )
}

test "if another tab changes how many jobs would move, she has to be asked afresh" {
  (tab, other) = (open_at(recorded_attic(1), 9, 15), open_tab("/"))
  choose(tab, "Tue Mar 9", "1 working day")
  tab.click("Continue")
  expect tab.is_visible("Put off 3 jobs by 1 working day?")
  helpers.mark(other, "Air sealing inspection, A attic", "Passed")
  tab.click("Put off")
  expect tab.is_visible(helpers.plan_changed)
  expect attic_times(other) == as_planned and tab.is_disabled("Undo")

  tab.click("Continue")
  expect tab.is_visible("Put off 2 jobs by 1 working day?")
  wait(1s)
  if each(true, false) {
    tab.click("Cancel")
    expect attic_times(other) == as_planned
    return
  }

  tab.click("Put off")
  expect attic_times(other)
    == as_planned[..2] + ["Wed Mar 10, 10 am to 2 pm", "Thu Mar 11, 9 am to 2 pm"]
}

test "no other house's work moves if another tab removes the house that she's asked about" {
  (tab, other) = (open_tab("/"), open_tab("/"))
  choose(tab, "Mon Mar 8", "1 working day", house: "14 Alder Street")
  tab.click("Continue")
  for step in ["Edit house", "Remove this house", "Remove"] { other.click(step) }
  before = other.stored(:local, "plan")
  tab.click("Put off")
  expect tab.is_visible(helpers.plan_changed)
  expect tab.stored(:local, "plan") == before and tab.is_disabled("Undo")
}

fn chosen(tab: BrowserTab) -> List<Text> { tab.texts(css("dialog option:checked")) }

test "the choices start at the cursor's weekday, one day and the selected house" {
  (tab, other) = (open_tab("/"), open_tab("/"))
  tab.click("Show 8 Birch Lane")
  (day, first) = each((0, "Mon Mar 8"), (9, "Wed Mar 17"), (13, "Fri Mar 19"))
  helpers.go_to(tab, day, 0)
  tab.click("Put work off")
  expect chosen(tab) == [first, "1 working day", "8 Birch Lane"]
  expect tab.count(css("dialog option")) == 10 + 5 + 4

  for _ in 0..2 { other.click("A week later") }
  expect chosen(tab)[0] == "Mon Mar 22"
}

test "a plan with no houses has nothing to move" {
  tab = open_with(Plan(this_week + 1))
  tab.click("Put work off")
  expect tab.is_visible("There's nothing to move at all houses, from Mon Mar 8 on.")
}

test "work can be put off by the keyboard alone" {
  tab = open_with(the_attic())
  tab.press_in("Put work off", "enter")
  for key in ["down", "tab", "down", "tab", "down", "tab", "tab", "enter"] { tab.press(key) }
  expect tab.is_visible("Put off 3 jobs by 2 working days?")
  expect tab.is_visible("That's the work at all houses, from Tue Mar 9 on.")
  wait(1s)
  tab.press("tab")
  tab.press("enter")
  expect attic_times(tab)[3] == "Fri Mar 12, 9 am to 2 pm" and tab.is_focused("Put work off")
}

test "work can be put off on a phone" {
  tab = open_blank_tab()
  tab.add_touch_screen()
  tab.resize(360, 640)
  tab.visit("/")
  tab.tap("Put work off")
  box = tab.bounding_box(css("dialog"))
  expect box.x >= 0.0 and box.x + box.width <= 360.0 and box.y + box.height <= 640.0
  expect not tab.overflows_horizontally(css("html, dialog"))
  tab.tap("Continue")
  tab.tap("Put off")
  expect booked(tab, helpers.alder_board) == "Mon Mar 15, 10 am to Tue Mar 16, 10 am"
}

test "Help explains it" {
  tab = open_tab("/")
  tab.click("Help")
  expect tab.has_text(css("dialog"), "Put work off moves the jobs that begin on or after it")
}
