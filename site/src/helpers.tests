// A test's clock starts on Monday, March 1, 2027, so the sample's two weeks begin on March 8.
import json
import test_tabs { BrowserTab, css, open_blank_tab }
import ./rules/plan { Plan }

pub const this_week = 2983
pub const alder_board = "Wallboard, 14 Alder Street wall"

pub fn open_with(start: Plan) -> BrowserTab {
  tab = open_blank_tab()
  tab.store(:local, "plan", json.encode(start))
  tab.visit("/")
  tab
}

pub fn bar(label: Str) -> Text { css(`.bar[aria-label="` + label + `"]`) }

// When a job is booked, according to its bar.
pub fn booked(tab: BrowserTab, label: Str) -> Text {
  tip = tab.attribute(bar(label), "data-tip") else panic("every bar has a tip")
  tip.cut_text(": ").1 else panic("a tip has a title and then a time")
}

// Puts the cursor on a day of the two weeks, counting from 0.
pub fn go_to(tab: BrowserTab, day: Int, hour: Int) { tab.type("Time cursor", "{day * 24 + hour}") }

// Why the selected job clashes.
pub fn reasons(tab: BrowserTab) -> List<Text> { tab.texts(css(".selected .reason")) }
