import test_tabs { css, open_tab }

with test_tabs

test "a move that was undone can still be redone after a look at another week" {
  tab = open_tab("/")
  tab.click("Move to Mon Mar 15, 2 pm")
  tab.click("Undo")
  tab.click("A week later")
  expect tab.is_enabled("Redo")
  tab.click("Redo")
  expect tab.texts(css("h2")) == ["3 jobs clash"]
}

test "Undo brings back a removed house, and its weeks, after another tab has shown other weeks" {
  (tab, other) = (open_tab("/"), open_tab("/"))
  tab.click("Edit house")
  tab.click("Remove this house")
  other.click("A week later")
  expect tab.is_enabled("Undo")
  tab.click("Undo")
  expect tab.count(css(".bar")) == 40 and tab.texts(css(".weeks")) == ["Mar 8 to Mar 21"]
}
