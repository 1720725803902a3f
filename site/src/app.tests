import test_tabs { BrowserTab, css, open_blank_tab, open_tab, role }

with test_tabs

test "the plan isn't replaced if she says no" {
  tab = open_tab("/")
  tab.click("Move to Mon Mar 15, 2 pm")
  before = tab.stored(:local, "plan")
  tab.click("Help")
  tab.click("Replace my plan with the sample")
  expect tab.is_visible("Replace your plan with the sample?")
  if each(true, false) { tab.click("Cancel") } else { tab.press("escape") }
  expect tab.stored(:local, "plan") == before and tab.is_visible("How it works")
}

test "the page fits a phone" {
  tab = open_tab("/")
  tab.resize(390, 800)
  expect not tab.overflows_horizontally(css("html"))
}

fn bottom(tab: BrowserTab, selector: Str) -> F64 {
  box = tab.bounding_boxes(css(selector)).last() else panic("nothing matches")
  box.y + box.height
}

test "a laptop shows the layer list's end, every lane of the sample, and the shared rows" {
  tab = open_tab("/")
  (width, height) = each((1366, 768), (1280, 800))
  tab.resize(width, height)
  expect bottom(tab, ".layer") <= bottom(tab, ".panel")
  expect bottom(tab, ".lane") <= tab.bounding_box(css(".shared")).y
  expect bottom(tab, ".shared") <= bottom(tab, ".timeline") <= F64(height)

  tab.click("Add a house")
  tab.click(role(:button, "Done"))
  expect bottom(tab, ".lane") > tab.bounding_box(css(".shared")).y
  expect bottom(tab, ".shared") <= bottom(tab, ".timeline")
}

test "no layer's name is cut short, and nothing in the job list" {
  tab = open_tab("/")
  tab.resize(1280, 800)
  expect not tab.overflows_horizontally(css(".layer, .layer .material"))
  expect tab.bounding_boxes(css(".layer")).all(row => row.height < 20.0)
  tab.click("Job list")
  expect not tab.overflows_horizontally(css(".job-table, .job-table td, .job-table td *"))
}

test "the page survives random use" {
  set_time_limit(120s)
  tab = open_tab("/")
  tab.run_random_steps(80)
}
