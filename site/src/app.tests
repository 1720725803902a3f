import test_tabs { css, open_blank_tab, open_tab }

with test_tabs

test "starting over can be undone" {
  tab = open_tab("/")
  tab.click("Move to Mon Mar 15, 2 pm")
  tab.click("Help")
  tab.click("Replace my plan with the sample")
  expect tab.texts(css("h2")) == ["4 jobs clash"]
  tab.click("Undo")
  expect tab.texts(css("h2")) == ["3 jobs clash"]
}

test "the page fits a phone" {
  tab = open_tab("/")
  tab.resize(390, 800)
  expect not tab.overflows_horizontally(css("html"))
}
