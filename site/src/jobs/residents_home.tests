// What the page says when work that's recorded keeps out residents who haven't agreed to that.
import test_tabs { BrowserTab, css, role, wait }
import ../helpers { booked, card, march, march_at, mark, open_at, set_wait, take_back, this_week }
import ../rules/hours { Span }
import ../rules/job { Job }
import ../rules/plan { Plan }

with test_tabs

const foam = "Spray foam, A crawl space"
const warning = "That leaves the residents of A at home in a closed house."

// The foam is on Fri Mar 12, 8 am to noon, and they've agreed to be away until noon on Saturday.
fn finished_foam(leaving_at: Int) -> Plan {
  var crawl = Plan(this_week + 1)
  house = crawl.add_house("A")
  crawl.add_absence(house, Span { from: march_at(12, leaving_at), to: march_at(13, 12) })
  layer = crawl.add_layer(house, :crawl, :foam, march(12, 8, 4))
  crawl.confirm(Job { layer, part: :work }, march_at(12, 12))
  crawl
}

// This also waits for them to go.
fn warnings(tab: BrowserTab) -> Int {
  count = tab.count(css(".toast[data-kind=warning]"), showing: warning)
  wait(6s)
  count
}

fn notice(house: Str, time: Str) -> Text {
  "Residents of {house} must be away until {time}, and haven't agreed to all of that."
}

fn expect_notice(tab: BrowserTab, time: Str) {
  expect tab.texts(css(".still-home")) == [notice("A", time)]
  expect not tab.is_visible("No clashes")
}

fn expect_no_clashes(tab: BrowserTab) {
  expect tab.texts(css(".still-home")) == [] and tab.is_visible("No clashes")
}

test "a longer re-entry time for finished foam brings a warning, and a notice that stands" {
  var start = finished_foam(8)
  _ = start.add_house("B")
  tab = open_at(start, 12, 13)
  expect_no_clashes(tab)
  for (hours, time) in [(25, "Sat Mar 13, 1 pm"), (96, "Tue Mar 16, noon")] {
    set_wait(tab, "Spray foam re-entry", hours)
    expect_notice(tab, time)
    expect warnings(tab) == 1
  }

  expect card(tab, foam) == ["Finished: Fri Mar 12, 8 am to noon."]
  tab.reload()
  expect_notice(tab, "Tue Mar 16, noon")
  for step in ["A week later", "A week later", "Show B"] {
    tab.click(step)
    expect_notice(tab, "Tue Mar 16, noon")
  }
}

test "the notice goes once they've agreed to the rest, or else when the house opens" {
  tab = open_at(finished_foam(8), 12, 13)
  set_wait(tab, "Spray foam re-entry", 96)
  if each(true, false) {
    tab.click("Edit house")
    tab.type("Leave on", "Sat Mar 13")
    tab.type("Leave at", "noon")
    tab.type("Return on", "Tue Mar 16")
    tab.type("Return at", "noon")
    tab.click("Add these hours")
    tab.click(role(:button, "Done"))
  } else {
    wait(94h + 30m)
    expect_notice(tab, "Tue Mar 16, noon")
    wait(30m)
  }

  expect_no_clashes(tab)
}

test "only hours that aren't over count, and only while the foam is recorded" {
  tab = open_at(finished_foam(13), 12, 12, past: 30m)
  expect_notice(tab, "Sat Mar 13, noon")
  wait(30m)
  expect_no_clashes(tab)

  tab.click("Edit house")
  tab.click("Remove Fri Mar 12, 1 pm to Sat Mar 13, noon")
  tab.click(role(:button, "Done"))
  expect_notice(tab, "Sat Mar 13, noon")
  expect warnings(tab) == 1

  take_back(tab, foam)
  expect tab.texts(css(".still-home")) == [] and tab.texts(css("h2")) == ["1 job clashes"]
  expect helpers.reasons(tab) == [
    "Residents must be away Fri Mar 12, 8 am to Sat Mar 13, noon, and haven't agreed to all of that.",
  ]
  expect warnings(tab) == 0

  mark(tab, foam, "Finished")
  tab.click("Record it")
  expect_notice(tab, "Sat Mar 13, noon")
  expect warnings(tab) == 1
}

test "one warning names both houses, and each has its own notice" {
  var both = Plan(this_week + 1)
  for (name, hour) in [("A", 8), ("B", 12)] {
    house = both.add_house(name)
    both.add_absence(house, Span { from: march_at(12, 8), to: march_at(13, 16) })
    layer = both.add_layer(house, :crawl, :foam, march(12, hour, 4))
    both.confirm(Job { layer, part: :work }, march_at(12, 16))
  }

  tab = open_at(both, 12, 17)
  expect_no_clashes(tab)
  set_wait(tab, "Spray foam re-entry", 48)
  expect tab.count(css(".toast")) == 1
  expect tab.is_visible("That leaves the residents of A and B at home in a closed house.")
  expect tab.texts(css("h2")) == ["Residents must be away"]
  expect tab.texts(css(".still-home"))
    == [notice("A", "Sun Mar 14, noon"), notice("B", "Sun Mar 14, 4 pm")]

  wait(6s)
  set_wait(tab, "Spray foam re-entry", 28)
  expect tab.count(css(".toast")) == 0
  expect tab.texts(css(".still-home")) == [notice("B", "Sat Mar 13, 8 pm")]
}

test "a repair of foam is a clash until it's recorded, and then brings a notice" {
  var crawl = Plan(this_week + 1)
  house = crawl.add_house("A")
  crawl.add_absence(house, Span { from: march_at(8, 8), to: march_at(9, 12) })
  layer = crawl.add_layer(house, :crawl, :foam, march(8, 8, 4))
  crawl.set_inspection(layer, march(9, 12, 2))
  crawl.confirm(Job { layer, part: :work }, march_at(8, 12))

  repair = "Spray foam repair, A crawl space"
  tab = open_at(crawl, 9, 14, past: 30m)
  mark(tab, "Spray foam inspection, A crawl space", "Failed")
  expect booked(tab, repair) == "Tue Mar 9, 3 pm to Wed Mar 10, 9 am"
  expect tab.texts(css("h2")) == ["1 job clashes"] and tab.texts(css(".still-home")) == []

  wait(19h)
  mark(tab, repair, "Finished")
  tab.click("Record it")
  expect_notice(tab, "Thu Mar 11, 9 am")
  expect warnings(tab) == 1
}
