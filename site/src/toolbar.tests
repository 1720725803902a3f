import test_tabs { css, open_tab }
import ./helpers { alder_board, booked, reasons }

with test_tabs

test "a week later, work that's out of sight is counted, and still holds up what covers it" {
  tab = open_tab("/")
  tab.click("A week later")
  expect tab.texts(css(".weeks")) == ["Mar 15 to Mar 28"]
  expect tab.texts(css("[aria-label='14 Alder Street'] .elsewhere")) == ["‹4", "‹2", "‹2"]
  expect reasons(tab) == ["Buries the damp cellulose, which won't be dry until Sat Mar 13, 2 pm."]
  expect booked(tab, alder_board) == "Fri Mar 12, 10 am to Mon Mar 15, 10 am"

  tab.click("4 earlier jobs")
  expect tab.texts(css(".weeks")) == ["Mar 8 to Mar 21"]
}

test "a week earlier, the past is shaded, and a later job's card leads back to it" {
  tab = open_tab("/")
  expect tab.count(css(".past")) == 0
  tab.click("A week earlier")
  expect tab.count(css(".sheet > * > .past")) == 1 and tab.count(css(".pinned .past")) == 1
  expect tab.texts(css("[aria-label='14 Alder Street'] .elsewhere")) == ["3›", "3›"]

  tab.click(css(".layer.material-paint"))
  tab.click("Show its week")
  expect tab.texts(css(".when")) == ["Fri Mar 19, 10 am"]
}
