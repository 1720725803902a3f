// A test's clock starts on Monday, March 1, 2027, so the sample's two weeks begin on March 8.
import json
import test_tabs { BrowserTab, css, open_blank_tab }
import ./rules/hours { Booking, Span }
import ./rules/plan { Plan }

pub const this_week = 2983
pub const alder_board = "Wallboard, 14 Alder Street wall"

pub fn open_with(start: Plan) -> BrowserTab {
  tab = open_blank_tab()
  tab.store(:local, "plan", json.encode(start))
  tab.visit("/")
  tab
}

pub fn bar(label: Str) -> Text { css(`.bar[aria-label="` + label + `"]`) }

// When a job is booked, according to its bar.
pub fn booked(tab: BrowserTab, label: Str) -> Text {
  tip = tab.attribute(bar(label), "data-tip") else panic("every bar has a tip")
  tip.cut_text(": ").1 else panic("a tip has a title and then a time")
}

// Puts the cursor on a day of the two weeks, counting from 0.
pub fn go_to(tab: BrowserTab, day: Int, hour: Int) { tab.type("Time cursor", "{day * 24 + hour}") }

// Why the selected job clashes.
pub fn reasons(tab: BrowserTab) -> List<Text> { tab.texts(css(".selected .reason")) }

// Work that starts at a working hour, on March 8, 2027 or later that month.
pub fn march(day: Int, hour: Int, labor: Int) -> Booking {
  monday = (this_week + (day - 1) / 7) * 40
  Booking { start: monday + (day - 1) % 7 * 8 + hour - 8, labor }
}

// Adds a house whose residents have agreed to be away for half a year, and returns its id.
pub fn add_empty_house(edit start: Plan, name: Str) -> Int {
  house = start.add_house(name)
  start.add_absence(house, Span { from: this_week * 168, to: (this_week + 26) * 168 })
  house
}

// Selects a job, and reads all that its card says of whether it can go ahead.
pub fn card(tab: BrowserTab, label: Str) -> List<Text> {
  tab.press_in(bar(label), "enter")
  tab.texts(css(".selected > p:not(.wait):not(.offer), .selected .offer button"))
}
