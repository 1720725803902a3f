// A test's clock starts on Monday, March 1, 2027, so the sample's two weeks begin on March 8.
import json
import test_tabs { BrowserTab, css, open_blank_tab, role, wait }
import ./rules/hours { Booking, Hour, Span }
import ./rules/job { Job }
import ./rules/materials { Material, Zone }
import ./rules/plan { Plan }
import ./rules/review { Reviewed }
import ./words

pub const this_week = 2983
pub const alder_board = "Wallboard, 14 Alder Street wall"

pub const plan_changed =
  "The plan changed while you were being asked, so your yes has changed nothing."

// Opens the page in a browser that has this text as its save.
pub fn open_with_text(saved: Str, browser: Str = "tab") -> BrowserTab {
  tab = open_blank_tab(browser: browser)
  tab.store(:local, "plan", saved)
  tab.visit("/")
  tab
}

pub fn open_with(start: Plan, browser: Str = "tab") -> BrowserTab {
  open_with_text(json.encode(start), browser: browser)
}

pub fn saved_in(tab: BrowserTab) -> Plan {
  json.decode_strict<Plan>(tab.stored(:local, "plan") else panic("nothing is saved"))
}

// Chooses a file for "Open a copy", and leaves the question unanswered.
pub fn open_copy(tab: BrowserTab, contents: [u8]) {
  tab.add_file("copy.json", "application/json", contents)
  tab.type(css("input[type=file]"), "copy.json")
}

pub fn type_and_enter(tab: BrowserTab, field: Str, text: Str) {
  tab.type(field, text)
  tab.press("enter")
}

// `field` is a label in Waiting times, such as "Paint drying" or "Spray foam re-entry".
pub fn set_wait(tab: BrowserTab, field: Str, hours: Int) {
  tab.click("Waiting times")
  tab.type(field, "{hours}")
  tab.click(role(:button, "Done"))
}

// What a job's bar is called, for `bar`, `booked`, `card` and `mark`.
pub fn label_of(shown: Plan, job: Reviewed) -> Text {
  "{words.title(job)}, {words.place(shown, job.layer)}"
}

pub fn bar(label: Str) -> Text { css(`.bar[aria-label="` + label + `"]`) }

// When a job is booked, according to its bar.
pub fn booked(tab: BrowserTab, label: Str) -> Text {
  tip = tab.attribute(bar(label), "data-tip") else panic("every bar has a tip")
  tip.cut_text(": ").1 else panic("a tip has a title and then a time")
}

// Puts the cursor on a day of the two weeks, counting from 0.
pub fn go_to(tab: BrowserTab, day: Int, hour: Int) { tab.type("Time cursor", "{day * 24 + hour}") }

// Why the selected job clashes.
pub fn reasons(tab: BrowserTab) -> List<Text> { tab.texts(css(".selected .reason")) }

// Work that starts at a working hour, on March 8, 2027 or later that month.
pub fn march(day: Int, hour: Int, labor: Int) -> Booking {
  monday = (this_week + (day - 1) / 7) * 40
  Booking { start: monday + (day - 1) % 7 * 8 + hour - 8, labor }
}

// Adds a house whose residents have agreed to be away for half a year, and returns its id.
pub fn add_empty_house(edit start: Plan, name: Str) -> Int {
  house = start.add_house(name)
  start.add_absence(house, Span { from: this_week * 168, to: (this_week + 26) * 168 })
  house
}

// An hour of the clock, on a day of March 2027.
pub fn march_at(day: Int, hour: Int) -> Hour { this_week * 168 + (day - 1) * 24 + hour }

// A house with one lane, in week 0. Each job is a material, its first slot and its hours of work.
pub fn one_lane(zone: Zone, jobs: [(Material, Int, Int)]) -> Plan {
  var plan = Plan(0)
  house = plan.add_house("A")
  for (material, start, labor) in jobs {
    _ = plan.add_layer(house, zone, material, Booking { start, labor })
  }

  plan
}

// A house called A, whose attic has no clash. It has air sealing on Mon Mar 8, an inspection of
// that and then vent baffles on Tuesday, and loose fill on Wednesday. Its layers' ids are 2, 3
// and 4.
pub fn the_attic() -> Plan {
  var attic = Plan(this_week + 1)
  house = attic.add_house("A")
  sealing = attic.add_layer(house, :attic, :air_sealing, march(8, 8, 6))
  attic.set_inspection(sealing, march(9, 8, 2))
  _ = attic.add_layer(house, :attic, :baffles, march(9, 10, 4))
  _ = attic.add_layer(house, :attic, :loose_fill, march(10, 9, 5))
  attic
}

pub const sealing_job = Job { layer: 2, part: :work }
pub const visit_job = Job { layer: 2, part: :inspection }
pub const baffles_job = Job { layer: 3, part: :work }
pub const fill_job = Job { layer: 4, part: :work }

// The attic with its first few jobs Finished or Passed.
pub fn recorded_attic(count: Int) -> Plan {
  var attic = the_attic()
  for job in [sealing_job, visit_job, baffles_job, fill_job][..count] {
    attic.confirm(job, march_at(11, 0))
  }

  attic
}

// Selects a job, and reads all that its card says of whether it can go ahead.
pub fn card(tab: BrowserTab, label: Str) -> List<Text> {
  tab.press_in(bar(label), "enter")
  tab.texts(css(".selected > p:not(.wait):not(.offer), .selected .offer button"))
}

// Presses Finished, Passed or Failed on a job's card.
pub fn mark(tab: BrowserTab, label: Str, record: Str) {
  tab.press_in(bar(label), "enter")
  tab.click("{record}: {label}")
}

pub fn take_back(tab: BrowserTab, label: Str) {
  tab.press_in(bar(label), "enter")
  tab.click("Take back the record")
}

pub fn confirm_all(tab: BrowserTab) {
  tab.click(css(".to-confirm"))
  tab.click("All went as planned")
  tab.click("Record them")
  tab.click(role(:button, "Done"))
}

// The job list's last column, in order of time.
pub fn listed_states(tab: BrowserTab) -> List<Text> {
  tab.click("Job list")
  states = tab.texts(css(".job-table .badge"))
  tab.click(role(:button, "Done"))
  states
}

// Moves the clock to a time on a day in March. It's for a test whose clock hasn't moved yet.
pub fn skip_to(day: Int, hour: Int, past: Duration = 0s) {
  // A page's clock counts a wait twice if no tab has been opened before it.
  open_blank_tab().close()
  wait(24h * (day - 1) + 1h * (hour - 9) + past)
}

pub fn open_at(start: Plan, day: Int, hour: Int, past: Duration = 0s) -> BrowserTab {
  skip_to(day, hour, past: past)
  open_with(start)
}
