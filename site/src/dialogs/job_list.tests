import test_tabs { BrowserTab, css, open_tab, role }
import ../helpers { mark, open_at, open_with, recorded_attic, the_attic, type_and_enter }

with test_tabs

test "the list finds a crew's jobs in a house, in order of time" {
  tab = open_tab("/")
  tab.click("Job list")
  type_and_enter(tab, css("dialog input[type=search]"), "insulation birch")
  expect tab.texts(css(".job-table td:nth-child(4)")) == [
    "Mineral wool, wall",
    "Vapor retarder, wall",
    "Spray foam, crawl space",
    "Loose fill, attic",
  ]
  expect tab.texts(css(".job-table .badge")) == ["Clear", "Clear", "Clashes", "Clashes"]
  expect tab.has_text(css(".job-table"), "Wed Mar 17, 8 am to 2 pm")
}

test "the list leaves out the jobs of other weeks" {
  tab = open_tab("/")
  for _ in 0..2 { tab.click("A week later") }
  tab.click("Job list")
  expect tab.is_visible("No jobs fall in these two weeks.")
}

test "a search for a day finds just that day's jobs" {
  tab = open_tab("/")
  tab.click("Job list")
  type_and_enter(tab, css("dialog input[type=search]"), "Fri Mar 19")
  expect tab.texts(css(".job-table td:nth-child(1)")) == [
    "Fri Mar 19, 8 am to noon",
    "Fri Mar 19, 8 am to 10 am",
    "Fri Mar 19, 8 am to 1 pm",
    "Fri Mar 19, 10 am to noon",
    "Fri Mar 19, 10 am to 4 pm",
    "Fri Mar 19, noon to 4 pm",
  ]
}

test "a search for any digit finds exactly the rows that show it" {
  tab = open_tab("/")
  tab.click("Job list")
  rows = css(".job-table tr:has(.badge)")
  all_rows = tab.texts(rows)
  expect all_rows.size == 40
  for digit in 0..10 {
    type_and_enter(tab, css("dialog input[type=search]"), "{digit}")
    expect tab.texts(rows) == all_rows.filter(row => row.contains("{digit}"))
  }
}

test "the inspector's jobs can be picked out" {
  tab = open_tab("/")
  tab.click("Job list")
  tab.click(css("dialog button[popovertarget], dialog button[aria-haspopup]", showing: "Who"))
  tab.click(css("[role=menuitemcheckbox], [role=option], label", showing: "Inspector"))
  rows = tab.texts(css(".job-table tr:has(.badge)"))
  expect rows.size == 8
  expect rows.first()
    == "Tue Mar 9, 8 am to 10 am Inspector 14 Alder Street Air sealing inspection, attic Clear"
  expect rows.last()
    == "Fri Mar 19, 10 am to noon Inspector 14 Alder Street Spray foam inspection, crawl space Clear"
  expect rows.filter(row => not row.ends_with("Clear")) == [
    "Mon Mar 15, noon to 2 pm Inspector 14 Alder Street Damp cellulose inspection, wall At risk",
  ]
}

// The Job list's green badges, its amber ones and its red ones.
fn colored_badges(tab: BrowserTab) -> List<List<Text>> {
  tab.click("Job list")
  ["success", "warning", "danger"].map(color => tab.texts(css(".job-table .badge.{color}")))
}

test "a job that's clear has a badge with no color" {
  tab = open_with(the_attic())
  expect colored_badges(tab) == [[], [], []]
  expect tab.texts(css(".job-table .badge")) == ["Clear", "Clear", "Clear", "Clear"]
}

test "a job that went well is green, and one that waits for a record is amber" {
  expect colored_badges(open_at(recorded_attic(2), 9, 15))
    == [["Finished", "Passed"], ["Unconfirmed", "On hold"], []]
}

test "a failure and a clash are red, and a job at risk is amber" {
  tab = open_at(recorded_attic(1), 9, 10, past: 30m)
  mark(tab, "Air sealing inspection, A attic", "Failed")
  expect colored_badges(tab)
    == [["Finished"], ["At risk", "At risk"], ["Failed", "Clashes", "Clashes"]]
}
