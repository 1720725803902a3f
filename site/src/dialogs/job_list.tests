import test_tabs { css, open_tab }

test "the list finds a crew's jobs in a house, in order of time" with test_tabs {
  tab = open_tab("/")
  tab.click("Job list")
  tab.type(css("dialog input[type=search]"), "insulation birch")
  tab.press("enter")
  expect tab.texts(css(".job-table td:nth-child(4)")) == [
    "Mineral wool, wall",
    "Vapor retarder, wall",
    "Spray foam, crawl space",
    "Loose fill, attic",
  ]
  expect tab.texts(css(".job-table .badge")) == ["Clear", "Clear", "Clashes", "Clashes"]
  expect tab.has_text(css(".job-table"), "Wed Mar 17, 8 am to 2 pm")
}

test "the list leaves out the jobs of other weeks" with test_tabs {
  tab = open_tab("/")
  for _ in 0..2 { tab.click("A week later") }
  tab.click("Job list")
  expect tab.is_visible("No jobs fall in these two weeks.")
}

test "a search for a day finds just that day's jobs" with test_tabs {
  tab = open_tab("/")
  tab.click("Job list")
  tab.type(css("dialog input[type=search]"), "Fri Mar 19")
  tab.press("enter")
  expect tab.texts(css(".job-table td:nth-child(1)")) == [
    "Fri Mar 19, 8 am to noon",
    "Fri Mar 19, 8 am to 10 am",
    "Fri Mar 19, 8 am to 1 pm",
    "Fri Mar 19, 10 am to noon",
    "Fri Mar 19, 10 am to 4 pm",
    "Fri Mar 19, noon to 4 pm",
  ]
}

test "a search for any digit finds exactly the rows that show it" with test_tabs {
  tab = open_tab("/")
  tab.click("Job list")
  rows = css(".job-table tr:has(.badge)")
  all_rows = tab.texts(rows)
  expect all_rows.size == 40
  for digit in 0..10 {
    tab.type(css("dialog input[type=search]"), "{digit}")
    tab.press("enter")
    expect tab.texts(rows) == all_rows.filter(row => row.contains("{digit}"))
  }
}
